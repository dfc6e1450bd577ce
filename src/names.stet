// Comparing names as someone who reads them on a page would.
import unicode

// Names with the same key look alike, since a page draws a run of spaces as one.
pub fn key(name: Str) -> Text { unicode.name_key(unicode.words(visible(name)).join(" ")) }

// For badges and pitches' names, which are the same however they're spaced.
pub fn unspaced_key(name: Str) -> Text { unicode.name_key(unicode.words(visible(name)).join("")) }

pub fn looks_blank(name: Str) -> Bool { name.chars.all(c => c.is_space() or is_invisible(c)) }

fn visible(name: Str) -> Text {
  var kept = ""
  for c in name.chars {
    if not is_invisible(c) { kept.push_char(c) }
  }

  kept
}

// Unicode's own list leaves out control characters, the braille blank and the marks for
// annotations.
fn is_invisible(c: Char) -> Bool {
  unicode.is_default_ignorable(c)
    or (unicode.category(c) is :control and not c.is_space())
    or c is '\u{2800}' | '\u{fff9}'..='\u{fffb}'
}
