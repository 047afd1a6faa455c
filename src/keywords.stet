// Finds her projects and her breaks in a title, by their names and keywords.
import unicode
import ./emoji
import ./entry { Choice }
import ./preferences { Preferences }

// Her keywords, worked out once and in the order of her settings. A project's name is one of them.
pub type Keywords {
  of_projects: List<(Keyword, Choice)> = [],
  of_breaks: List<Keyword>,
  projects: Map<Text, Choice> = Map(),  // by `name_key`
}

pub fn Keywords.new(settings: Preferences) -> Keywords {
  var all = Keywords { of_breaks: settings.breaks.filter_map(phrase => Keyword.of(phrase)) }
  for project in settings.projects {
    // A project may be listed more than once, as "Acme" and as "ACME". It has its first spelling.
    choice = all.projects.get_or_insert(unicode.name_key(project.name), :project(project.name))
    for phrase in [project.name] + project.keywords {
      if Keyword.of(phrase) is some(keyword) { all.of_projects.push((keyword, choice)) }
    }
  }

  all
}

// Returns each project that the text mentions, and a break if it mentions one.
pub fn Keywords.mentioned_in(self, text: Str) -> List<Choice> {
  title = Title.new(text)
  var found = List<Choice>()
  for (keyword, choice) in @of_projects {
    if title.mentions(keyword) { found.push_unique(choice) }
  }

  if @has_break_in(title) { found.push(:on_break) }
  found
}

pub fn Keywords.mentions_break(self, text: Str) -> Bool { @has_break_in(Title.new(text)) }

fn Keywords.has_break_in(self, title: Title) -> Bool {
  @of_breaks.any(keyword => title.mentions(keyword))
}

// Whether her settings have a project of this name, in any case.
pub fn Keywords.has_project(self, name: Str) -> Bool { @projects.has(unicode.name_key(name)) }

// A title has to have each of its patterns. Only one such as "#🚀" has two.
data Keyword { patterns: List<Pattern> } where patterns.size > 0

// A sign is part of a word only if the keyword has it, so "#acme" still mentions Acme.
type Pattern = words(Text) | signed_words(Text, kept: List<Char>) | emoji(Text)

// These tell "C++" from "C#" and from "C", and "#12" from "12".
const signs: List<Char> = ['+', '#', '@', '$']

// Returns none for a phrase that has nothing to look for, such as "?".
fn Keyword.of(phrase: Str) -> Keyword? {
  parts = Title.new(phrase)
  var patterns = List<Pattern>()

  // Emoji are just punctuation in a phrase that has letters or digits.
  if parts.words.is_blank() and not parts.emoji.is_blank() { patterns.push(:emoji(parts.emoji)) }

  kept = signs.filter(sign => parts.rest.chars.any(c => c == sign))
  if not kept.is_empty() {
    patterns.push(:signed_words(spaced_words(parts.rest, kept), kept))
  } else if not parts.words.is_blank() {
    patterns.push(:words(parts.words))
  }

  if patterns.is_empty() { none } else { Keyword { patterns } }
}

// A text that has been taken apart, to be searched for many keywords.
data Title {
  emoji: Text,  // with a space around each
  rest: Text,   // with a space in place of each emoji
  words: Text,  // the rest's, with no signs
}

fn Title.new(text: Str) -> Title {
  if text.is_ascii() {
    return Title { emoji: " ", rest: text, words: spaced_words(text, []) }
  }

  var found = " ", rest = ""
  for grapheme in unicode.graphemes(text) {
    if emoji.spelling(grapheme) is some(spelled) {
      found.add(spelled)
      found.push(' ')
      rest.push(' ')
    } else {
      rest.add(grapheme)
    }
  }

  words = spaced_words(rest, [])
  Title { emoji: found, rest, words }
}

fn Title.mentions(self, keyword: Keyword) -> Bool {
  keyword.patterns.all(pattern => match pattern {
    :words(wanted) => @words.contains(wanted)
    :signed_words(wanted, kept) => spaced_words(@rest, kept).contains(wanted)
    :emoji(wanted) => @emoji.contains(wanted)
  })
}

// Puts one space around each word, so that " art " isn't found in " party ".
fn spaced_words(text: Str, kept: [Char]) -> Text {
  key = unicode.name_key(text)
  words = unicode
    .split_where(key, c => {
      c.is_space()
        or (unicode.is_punctuation_or_symbol(c) and not kept.has(c))
        or (is_invisible(c) and not joins_letters(c))
    })
    .map(word => unicode.trim_where(word, is_invisible))

  " {words.filter(word => not word.is_empty()).join(" ")} "
}

fn is_invisible(c: Char) -> Bool {
  unicode.is_default_ignorable(c) or unicode.category(c) is :control
}

// A soft hyphen, the joiners of Persian and Indian scripts, and marks can be inside a word.
fn joins_letters(c: Char) -> Bool {
  c is '\u{ad}' | '\u{200c}' | '\u{200d}' or unicode.category(c) is :nonspacing_mark
}
