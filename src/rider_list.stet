// The CSV that `riders` prints, with each rider's total, and any pass, under each policy.
import csv
import ./cohorts { cohort_size }
import ./lanes { Tariffs }
import ./passes { Choice, PassNumber, no_pass }
import ./policies { Money, Policy }
import ./ridership { Ridership }

// In either format, a name gets a ' if a spreadsheet would run it. `:words` also marks one that a
// spreadsheet would change.
fn name_format(name: [u8]) -> csv.ColumnFormat {
  if is_mistaken_for_number(name) { :general } else { :words }
}

// `:words` goes by a name's characters alone, but no number starts with its E, as E1001 does.
inline fn is_mistaken_for_number(name: [u8]) -> Bool {
  name.first() is some('e' | 'E') and name.skip(0, number_parts) == name.size
}

fn sheet_writer(take formats: List<csv.ColumnFormat>) -> csv.Writer {
  csv.Writer.for_people(',', formats, line_ending: :lf)
}

// The first line of the CSV that lists each rider's total, and any pass, under each policy.
pub fn heading(columns: [Policy]) -> Text {
  var titles: List<Text> = ["rider", "group", "trips"]
  for policy in columns {
    titles.push(policy.name)
    if not policy.passes.is_empty() { titles.push("{policy.name} pass") }
  }

  var out = sheet_writer(titles.map(cell => name_format(cell)))
  for cell in titles { out.write_cell(cell) }
  out.end_row()
  out.take_text()
}

const letters_and_digits = ascii_set_where(c => c is 'a'..='z' | 'A'..='Z' | '0'..='9')
const digits = ascii_set("0123456789")
const number_parts = ascii_set("0123456789eE-")

// If this is true, the CSV library writes the name as it is, given its `name_format`.
inline fn is_plain_name(name: [u8]) -> Bool {
  if name.skip(0, number_parts) == name.size and not is_mistaken_for_number(name) {
    return is_short_integer(name)
  }

  is_joined_word(name)
    and not name.starts_with("ID")  // Excel takes that for another format.
    and not name.equals_no_case_ascii("true")
    and not name.equals_no_case_ascii("false")
}

// Whether a cell is a whole number that a spreadsheet shows as it's written.
inline fn is_short_integer(cell: [u8]) -> Bool {
  cell.size <= 11 and cell.skip(0, digits) == cell.size and not cell.starts_with("0")
}

// Whether a cell is letters and digits, joined by single hyphens or underscores.
inline fn is_joined_word(cell: [u8]) -> Bool {
  var at: Size = 0
  loop {
    end = cell.skip(at, letters_and_digits)
    if end == at { return false }
    if end == cell.size { return true }
    if cell[end] is not '-' | '_' { return false }
    at = end + 1
  }
}

// A policy with no passes has no such column.
inline fn pass_cell(policy: Policy, held: PassNumber) -> Str? {
  if policy.passes.is_empty() { return none }
  if policy.pass(held) is some(pass) { pass.name[..] } else { "" }
}

// A writer for the line of a rider who has the pass `held(at)` under the policy `all[at]`.
fn line_writer(name: [u8], group: [u8], all: [Policy], held: fn(Int) -> PassNumber) -> csv.Writer {
  var formats: List<csv.ColumnFormat> = [name_format(name), name_format(group), :general]
  for at, policy in all {
    formats.push(:general)
    if pass_cell(policy, held(at)) is some(cell) { formats.push(name_format(cell)) }
  }

  sheet_writer(formats)
}

// That CSV's lines for one of the month's cohorts.
pub simd fn cohort_lines(
  month: Ridership,
  cohort_number: Size,
  by_policy: [Tariffs],
  all: List<Policy>,
) -> List<u8> {
  proved require lanes.are_tariffs_of_each(by_policy, month, all)

  cohort = month.cohorts[cohort_number]
  columns = lanes.cohort_columns(month, cohort_number, by_policy, proof_only(all))

  are_passes_plain = all.all(policy => policy.passes.all(pass => is_plain_name(pass.name)))
  may_mistake_pass = all.any(policy => policy.passes.any(pass => is_mistaken_for_number(pass.name)))
  var out = List<u8>(), usual = line_writer("", "", all, _ => no_pass)
  for member in 0..cohort.size() {
    rider = cohort_number * cohort_size + member
    (name, group) = month.labels.cells(rider)
    trips = cohort.count_from(member, month.month_start)
    if are_passes_plain and is_plain_name(name) and is_plain_name(group) {
      out.extend(month.labels.text(rider))
      out.extend_number(trips, 10)
      for at, column in columns {
        Choice { pass, total } = column[member]
        out.push(',')
        out.extend_number(total / 100, 10)
        out.extend(['.', '0' + u8(total / 10 % 10), '0' + u8(total % 10)])
        if pass_cell(all[at], pass) is some(cell) {
          out.push(',')
          out.extend(cell)
        }
      }

      out.push('\n')
    } else {
      // A writer's formats are fixed, and it's slower to make one for every line.
      var own: csv.Writer? = none
      if may_mistake_pass or is_mistaken_for_number(name) or is_mistaken_for_number(group) {
        own = line_writer(name, group, all, at => columns[at][member].pass)
      }

      edit careful = own else usual
      careful.write_cell(month.name(rider))
      careful.write_cell(month.groups[month.group(rider)])
      careful.write_cell("{trips}")
      for at, column in columns {
        careful.write_cell(Money.units(column[member].total).text())
        if pass_cell(all[at], column[member].pass) is some(cell) { careful.write_cell(cell) }
      }

      careful.end_row()
      out.extend(careful.take_text())
    }
  }

  out
}
