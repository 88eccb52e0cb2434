// The name of a rider, a group, a policy, a pass or a pattern.
import unicode

// A stray space is refused, since "student " would be a group of its own, with no discount.
pub type Name = Text
  where is_name(it), "can't be empty, have a space at either end or have a control character"

pub fn is_name(text: Str) -> Bool {
  not text.is_empty()
    and unicode.trim_where(text, is_space) == text
    and not text.chars.any(c => c.is_unsafe_to_print())
}

// Unicode's white space leaves out the spaces that have no width.
fn is_space(c: Char) -> Bool { c.is_space() or c is '\u{200b}' | '\u{2060}' | '\u{feff}' }

expect is_name("Zoë, 2nd") and not is_name("") and not is_name("a ") and not is_name("a\tb")
