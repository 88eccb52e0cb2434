// The CSV that `riders` prints, with each rider's total, and any pass, under each policy.
import csv
import ./cohorts { cohort_size }
import ./lanes
import ./month_tariffs { Tariffs, are_tariffs_of_each }
import ./name_marks { is_surely_bare }
import ./passes { Choice, PassNumber }
import ./policies { Money, Policy }
import ./ridership { Ridership }

pub fn heading(all: [Policy]) -> Text {
  var titles: List<Text> = ["rider", "group", "trips"]
  for policy in all {
    titles.push(policy.name)
    if not policy.passes.is_empty() { titles.push("{policy.name} pass") }
  }

  var out = sheet_writer(titles.map(cell => name_marks.format(cell)))
  for cell in titles { out.write_cell(cell) }
  out.take_text()
}

// Returns a line for each rider in one of the month's cohorts.
pub simd fn cohort_lines(
  month: Ridership,
  cohort_number: Size,
  by_policy: [Tariffs],
  all: List<Policy>,
) -> List<u8> {
  proved require are_tariffs_of_each(by_policy, month, all)

  cohort = month.cohorts[cohort_number]
  columns = lanes.cohort_columns(month, cohort_number, by_policy, proof_only(all))

  are_passes_bare = all.all(policy => policy.passes.all(pass => is_surely_bare(pass.name)))
  var out = List<u8>(), writer = LineWriter {}
  for member in 0..cohort.size() {
    rider = cohort_number * cohort_size + member
    (name, group) = month.labels.cells(rider)
    trips = cohort.count_from(member, month.month_start)
    if are_passes_bare and is_surely_bare(name) and is_surely_bare(group) {
      add_bare_line(edit out, month.labels.text(rider), trips, all, at => columns[at][member])
    } else {
      out.extend(writer.line(month, rider, trips, all, at => columns[at][member]))
    }
  }

  out
}

// Writes any rider's line, through the CSV library. A csv.Writer's formats are fixed and it's slow
// to make, so this keeps one for each list of formats that a line has needed.
type LineWriter {
  sheets: List<Sheet> = [],
  formats: List<csv.ColumnFormat> = [],  // room for the next line's formats
  count: Text = "",                      // and for its count of trips
}

type Sheet { formats: List<csv.ColumnFormat>, writer: csv.Writer }

// `choice(at)` is the rider's pass and total under the policy `all[at]`.
inline fn LineWriter.line(
  edit self,
  month: Ridership,
  rider: Size,
  trips: Size,
  all: [Policy],
  choice: fn(Int) -> Choice,
) -> Text {
  (name, group) = (month.name(rider), month.groups[month.group(rider)][..])
  @formats.clear()
  @formats.extend([name_marks.format(name), name_marks.format(group), :general])
  for at, policy in all {
    @formats.push(:general)
    if pass_cell(policy, choice(at).pass) is some(cell) { @formats.push(name_marks.format(cell)) }
  }

  @count.clear()
  @count.add_int(trips)

  position = @find_or_add_sheet()
  edit out = @sheets[position].writer
  out.write_cell(name)
  out.write_cell(group)
  out.write_cell(@count)
  for at, policy in all {
    Choice { pass, total } = choice(at)
    out.write_cell(Money.units(total).text())
    if pass_cell(policy, pass) is some(cell) { out.write_cell(cell) }
  }

  out.take_text()
}

inline fn LineWriter.find_or_add_sheet(edit self) -> Size {
  if @sheets.find_where(sheet => sheet.formats == @formats) is some(at) { return at }
  @sheets.push(Sheet { formats: @formats, writer: sheet_writer(@formats) })
  @sheets.size - 1
}

// The same line, written much faster, for where no name in it needs a mark or quotes. `label` has
// the rider's name and group, as in "ann,adult,".
inline fn add_bare_line(
  edit out: List<u8>,
  label: [u8],
  trips: Size,
  all: [Policy],
  choice: fn(Int) -> Choice,
) {
  out.extend(label)
  out.extend_number(trips, 10)
  for at, policy in all {
    Choice { pass, total } = choice(at)
    out.push(',')
    out.extend_number(total / 100, 10)
    out.extend(['.', '0' + u8(total / 10 % 10), '0' + u8(total % 10)])
    if pass_cell(policy, pass) is some(cell) {
      out.push(',')
      out.extend(cell)
    }
  }

  out.push('\n')
}

// A policy with no passes has no such column.
inline fn pass_cell(policy: Policy, held: PassNumber) -> Str? {
  if policy.passes.is_empty() { return none }
  if policy.pass(held) is some(pass) { pass.name[..] } else { "" }
}

fn sheet_writer(take formats: List<csv.ColumnFormat>) -> csv.Writer {
  csv.Writer.for_people(',', formats, line_ending: :lf)
}
