// Which names get a ' in the list of riders, so that a spreadsheet won't run or change them.
import csv

const letters_and_digits = ascii_set_where(c => c is 'a'..='z' | 'A'..='Z' | '0'..='9')
const digits = ascii_set("0123456789")
const number_characters = ascii_set("0123456789eE-")

// This is the whole rule, and the CSV library applies it. In either format, it marks a name that a
// spreadsheet would run, such as =E5. With `:words`, it also marks one that a spreadsheet would
// change, such as 007, 1E5, 5-17 or TRUE.
pub inline fn format(name: [u8]) -> csv.ColumnFormat {
  if is_harmless_code(name) { :general } else { :words }
}

// Whether a name is like E1001 or e-1. `:words` would mark it for its characters alone, but no
// number starts with its E, so a spreadsheet leaves it as it is.
inline fn is_harmless_code(name: [u8]) -> Bool {
  name.first() is some('e' | 'E') and has_only(name, number_characters)
}

// A shortcut for speed, which adds nothing to the rule. If it's true, the library would write the
// name with no mark and no quotes, given its `format`. If it's false, the library has to be asked.
pub inline fn is_surely_bare(name: [u8]) -> Bool {
  if has_only(name, number_characters) and not is_harmless_code(name) {
    return is_short_integer(name)
  }

  is_joined_word(name)
    and not name.starts_with("ID")  // Excel takes that for another format.
    and not name.equals_no_case_ascii("true")
    and not name.equals_no_case_ascii("false")
}

// Whether a name is a whole number that a spreadsheet shows as it's written.
inline fn is_short_integer(name: [u8]) -> Bool {
  name.size <= 11 and has_only(name, digits) and not name.starts_with("0")
}

// Whether a name is letters and digits, joined by single hyphens or underscores.
inline fn is_joined_word(name: [u8]) -> Bool {
  var at: Size = 0
  loop {
    end = name.skip(at, letters_and_digits)
    if end == at { return false }
    if end == name.size { return true }
    if name[end] is not '-' | '_' { return false }
    at = end + 1
  }
}

inline fn has_only(name: [u8], allowed: AsciiSet) -> Bool { name.skip(0, allowed) == name.size }
