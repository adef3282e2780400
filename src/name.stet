// The name of an order, a photo or a family. Reports print it as it is, so it can't hold anything
// that would break a line or control the terminal.
pub type Name = Text where is_printable(it), "can't be blank or hold control characters"

fn is_printable(text: Str) -> Bool {
  not text.is_blank() and not text.char_list().any(char => char.is_unsafe_to_print())
}

expect is_printable("Núñez 12") and not is_printable(" ") and not is_printable("a\nb")
