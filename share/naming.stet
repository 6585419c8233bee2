// Which names and subjects are blank, and which names are the same.
//
// Older releases saved names that have only invisible characters, and those have to open. So a
// name's type asks only for `can_be_saved`, and a mutation calls `check_not_blank` on a new one.
import calls
import json { Json }
import unicode

// Whether it has nothing but spaces and characters that don't show.
pub fn is_blank(name: Str) -> Bool {
  name.chars.all(char => char.is_space() or unicode.is_default_ignorable(char))
}

// Refuses an invisible name in the words with which its type refuses an empty one.
pub fn check_not_blank<T: Json + Owned>(name: Str, field: Str) {
  if is_blank(name) { fail calls.invalid(message_of<T>(), field: field) }
}

// Code can't name the message after a `where`, so this has a reader give it.
fn message_of<T: Json + Owned>() -> Text {
  _ = json.decode<T>(`""`) catch refusal { return refusal.reason }
  panic("a name's type has to refuse an empty one")
}

pub fn can_be_saved(name: Str, max_characters: Int) -> Bool {
  not unicode.trim(name).is_empty() and name.char_count() <= max_characters
}

// Two names are the same if their keys are. A page shows any run of spaces as one.
pub fn key(name: Str) -> Text {
  with_one_i(unicode.name_key(unicode.words(visible_part(name)).join(" ")))
}

fn visible_part(name: Str) -> Text {
  var visible = ""
  for char in name.chars {
    if not unicode.is_default_ignorable(char) { visible.push_char(char) }
  }

  visible
}

const dot_above = '\u{307}'

// Turkish pairs i with İ, and ı with I. In lower case, İ is an i with a dot among its accents.
fn with_one_i(lower_case: Str) -> Text {
  var merged = "", is_on_i = false
  for char in unicode.nfd(lower_case).replace("ı", "i").chars {
    if unicode.mark_category(char) is none { is_on_i = char == 'i' }
    if not (is_on_i and char == dot_above) { merged.push_char(char) }
  }

  merged
}
