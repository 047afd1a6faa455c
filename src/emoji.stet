// Tells which characters are emoji.
import unicode

// Returns one spelling for an emoji, with or without U+FE0F, or none if the grapheme isn't an
// emoji. One that's built of several characters, such as a flag or one with a skin tone, is one
// grapheme.
pub fn spelling(grapheme: Str) -> Text? {
  if not is_emoji(grapheme) { return none }
  var spelled = ""
  for c in grapheme.chars {
    if has_emoji_property(c) or c == keycap or is_flag_tag(c) { spelled.push_char(c) }
  }

  spelled
}

const keycap: Char = '\u{20e3}'

// These spell out the region of a flag such as Scotland's.
fn is_flag_tag(c: Char) -> Bool { c is '\u{e0020}'..='\u{e007f}' }

// The digits, # and * have the property too, but are emoji only on a keycap.
fn is_emoji(grapheme: Str) -> Bool {
  (first, size) = grapheme.decode_char(0) else return false
  has_emoji_property(first) and (size > 1 or grapheme.chars.any(c => c == keycap))
}

// The first and the last code point of each range. The second list also has those that are kept for
// future emoji.
const emoji_ranges: List<Int> = unicode.property_ranges("Emoji") else panic("that's a property")

const pictograph_ranges: List<Int> =
  unicode.property_ranges("Extended_Pictographic") else panic("that's a property")

fn has_emoji_property(c: Char) -> Bool { is_in(emoji_ranges, c) or is_in(pictograph_ranges, c) }

fn is_in(ranges: [Int], c: Char) -> Bool {
  at = ranges.partition_point(code => code < Int(c))
  at % 2 == 1 or ranges.get(at) == some(Int(c))
}
