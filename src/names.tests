// Unicode's white space, and the three spaces that it leaves out for having no width.
fn all_spaces() -> List<Char> {
  var spaces: List<Char> = ['\u{200b}', '\u{2060}', '\u{feff}']
  for code in 0..=0xffff {
    if Char.of(u32(code)) is some(c) and c.is_space() { spaces.push(c) }
  }

  spaces
}

test "no space of any kind can start or end a name" {
  for space in all_spaces() {
    for name in ["{space}", "{space}student", "student{space}"] { expect not is_name(name) }
  }
}

test "a name may have spaces inside it, and the joiners that its script needs" {
  expect is_name(
    each("low income", "low\u{a0}income", "山田\u{3000}花", "അവന്\u{200d}", "❤\u{fe0f}")
  )
}
