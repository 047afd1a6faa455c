// For reading a screen, whichever way it was drawn.

// Returns the text on one line, with single spaces between its words.
pub fn squeezed(text: Str) -> Text { text.words().list().join(" ") }
