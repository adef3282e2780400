import unicode

// The name of an order, a photo, a family or a batch. Reports print it as it is, so it can't hold
// anything that would break a line or control the terminal, or a space that nobody would see there.
pub type Name = Text
  where not has_stray_space(it), "can't begin or end with a space",
    is_printable(it), "can't be blank or hold control characters"

// A name that's nothing but spaces is called blank instead.
fn has_stray_space(text: Str) -> Bool { unicode.trim(text) != text and not text.is_blank() }

fn is_printable(text: Str) -> Bool {
  not text.is_blank() and not text.char_list().any(char => char.is_unsafe_to_print())
}

expect is_printable("Núñez 12") and not is_printable(" ") and not is_printable("a\nb")
