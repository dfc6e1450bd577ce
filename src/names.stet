// Comparing names as someone who reads them on a page would.
import unicode

// Names with the same key look alike, since a page draws a run of spaces as one.
pub fn key(name: Str) -> Text { unicode.name_key(unicode.words(name).join(" ")) }
