// When two names count as one, and when a name is blank.
import unicode

// Names have the same key if they differ only in capitals, in the kind or number of spaces in a
// gap, or in zero-width characters.
pub fn key_of(name: Str) -> Text {
  var visible = ""
  for char in name.chars {
    if not is_zero_width(char) { visible.push_char(char) }
  }

  unicode.name_key(unicode.words(visible).join(" "))
}

pub fn is_blank(name: Str) -> Bool { key_of(name).is_empty() }

// Unicode doesn't count its marks for annotations and objects as ignorable, but Chromium hides
// them.
fn is_zero_width(char: Char) -> Bool {
  unicode.is_default_ignorable(char) or char is '\u{fff9}'..='\u{fffc}'
}
