// Spacing that doesn't count, in a name or a reason.
import unicode

// Returns the words with one space between them, and none at either end.
pub fn squeeze(text: Str) -> Text { unicode.words(text).join(" ") }

expect squeeze(" Roads\u{a0} and\r\n\tbridges\n") == "Roads and bridges"
