// The rule for names: none is blank, and no two trees, or two buyers, have names that count as one.
import unicode

// One of a list in which the family has to tell each from the others by its name.
pub trait Named {
  id(self) -> Int
  name(self) -> Str

  // Two names count as one if they have the same key.
  key(name: Str) -> Text { key_of(name) }
}

pub type NameProblem = blank | taken

// What's wrong with this as the name of the one that has this id.
pub fn problem_with<T: Named>(name: Str, id: Int, all: [T]) -> NameProblem? {
  if is_blank(name) { return :blank }
  if is_taken(name, id, all) { :taken } else { none }
}

// Whether any but the one with this id has the name.
pub fn is_taken<T: Named>(name: Str, id: Int, all: [T]) -> Bool {
  wanted = T.key(name)
  all.any(other => other.id() != id and T.key(other.name()) == wanted)
}

// The lowest number, counting from `first`, whose name isn't taken.
pub fn free_number<T: Named>(first: Int, name_for: fn(Int) -> Text, id: Int, all: [T]) -> Int {
  claim result >= first and not is_taken(name_for(result), id, all)
  claim every lower in first..result { is_taken(name_for(lower), id, all) }

  var number = first
  while is_taken(name_for(number), id, all) { number += 1 }
  number
}

// Any whose name counts as another's had that name before, and so had the other. A saved list may
// have such a pair, since refusing it would throw out the whole plot.
pub spec fn has_no_new_namesakes<T: Named>(now: [T], before: [T]) -> Bool {
  every a in now {
    every b in now {
      if a.id() != b.id() and T.key(a.name()) == T.key(b.name()) {
        any earlier in before { earlier.id() == a.id() and earlier.name() == a.name() }
      }
    }
  }
}

// Names have the same key if they differ only in capitals, in the kind or number of spaces in a
// gap, or in zero-width characters.
pub fn key_of(name: Str) -> Text {
  var visible = ""
  for char in name.chars {
    if not is_zero_width(char) { visible.push_char(char) }
  }

  unicode.name_key(unicode.words(visible).join(" "))
}

pub fn is_blank(name: Str) -> Bool { key_of(name).is_empty() }

// Unicode doesn't count its marks for annotations and objects as ignorable, but Chromium hides
// them.
fn is_zero_width(char: Char) -> Bool {
  unicode.is_default_ignorable(char) or char is '\u{fff9}'..='\u{fffc}'
}
