// Says when two names, of people or of devices, are the same.
import unicode

// Returns the form in which names are compared. It leaves out their case, and differences that a
// reader would hardly see, since a walker whose name was typed two ways would be counted twice.
pub fn key(name: Str) -> Text {
  var visible = ""
  for char in name.chars {
    match char {
      '’' => visible.push('\'')
      'ı' => visible.push('i')  // Its capital is I, as that of i is.
      else => if not unicode.is_default_ignorable(char) { visible.push_char(char) }
    }
  }

  // The Turkish capital of i is İ, which `name_key` turns into an i with a second dot.
  unicode.name_key(unicode.words(visible).join(" ")).replace("i\u{307}", "i")
}
