// How names that people type are compared. The types in share/ can't refuse all that's blank here,
// since older releases saved such names, and those have to open.
import unicode

// Whether it has nothing but spaces and characters that don't show.
pub fn is_blank(name: Str) -> Bool {
  name.chars.all(char => char.is_space() or unicode.is_default_ignorable(char))
}

// Two names are the same if their keys are. A page shows any run of spaces as one.
pub fn key(name: Str) -> Text {
  with_one_i(unicode.name_key(unicode.words(visible_part(name)).join(" ")))
}

fn visible_part(name: Str) -> Text {
  var visible = ""
  for char in name.chars {
    if not unicode.is_default_ignorable(char) { visible.push_char(char) }
  }

  visible
}

const dot_above = '\u{307}'

// Turkish pairs i with İ, and ı with I. In lower case, İ is an i with a dot among its accents.
fn with_one_i(lower_case: Str) -> Text {
  var merged = "", is_on_i = false
  for char in unicode.nfd(lower_case).replace("ı", "i").chars {
    if unicode.mark_category(char) is none { is_on_i = char == 'i' }
    if not (is_on_i and char == dot_above) { merged.push_char(char) }
  }

  merged
}
