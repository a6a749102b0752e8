// The name of a theme, a color, a check or a kind of vision. It's safe in a URL and in a formula.
pub type Name = Text
  where is_name(it), "must be a letter, then up to 63 letters, digits, dots, hyphens or underscores"

fn is_name(text: Str) -> Bool {
  1 <= text.size <= 64
    and text[0].is_letter()
    and text.bytes.all(byte => byte.is_letter() or byte.is_digit() or byte is '.' | '-' | '_')
}
