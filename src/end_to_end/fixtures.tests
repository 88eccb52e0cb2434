// The tests in this folder run the real main on a simulated machine, and their amounts were worked
// out by hand. These are the trips and policies that more than one of its files uses.
import server/scenarios { CommandResult }
import ../main
import ../policies
import ../rows

// Runs `scene` on a machine where the file "trips" has a header and these lines, and each policy is
// in a file of its own name.
pub fn with_inputs(lines: Str, sources: [Text], scene: fn()) {
  var files: List<(Text, Text)> = [("trips", "{rows.header}\n{lines}\n")]
  for source in sources { files.push((policies.parse(source).name, source)) }
  scenarios.run(main.main, autostart: false, files: files.map(x => (x.0[..], x.1.bytes)), scene)
}

pub fn refusal(message: Str) -> CommandResult {
  CommandResult { exit_code: 2, stderr: "farecap: {message}\n" }
}

pub const three_riders = `
  ann,adult,2027-03-05T08:00,1,2
  ann,adult,2027-03-05T08:45,2,2
  ann,adult,2027-03-05T12:00,2,2
  ann,adult,2027-03-05T17:00,2,1
  ann,adult,2027-03-06T10:00,1,2
  ann,adult,2027-03-08T08:00,1,1
  bo,student,2027-03-01T08:00,1,3
  cy,adult,2027-03-02T09:00,1,1
  `

// Each of these riders makes one trip a day, from March 1 for so many days, between two zones.
pub fn daily_trips(riders: [(Str, Size, Str)]) -> Text {
  riders
    .flat_map(((rider, days, zones)) => {
      List.filled_by(days, day => "{rider},2027-03-{(day + 1).zero_pad(2)}T08:00,{zones}")
    })
    .join("\n")
}

pub const three_adults =
  daily_trips([("ann,adult", 3, "1,1"), ("bo,adult", 4, "1,1"), ("cy,adult", 5, "1,1")])

pub const commuters = daily_trips([
  ("ann,adult", 3, "1,1"),
  ("bo,adult", 5, "3,1"),
  ("cy,adult", 4, "1,3"),
  ("di,student", 4, "1,3"),
  ("ed,adult", 5, "1,1"),
])

pub const today = `
  {"name": "Today", "base_fare": 2, "groups": {"student": {"discount_percent": 50}}}
  `

pub const capped = `
  {
    "name": "Capped", "base_fare": 2, "zone_fare": 0.50, "transfer_minutes": 60,
    "daily_cap": 5, "weekly_cap": 7, "groups": {"student": {"discount_percent": 50}}
  }
  `

pub const flat = `{"name": "Flat", "base_fare": 2}`

pub const weekly = `
  {"name": "Weekly", "base_fare": 2, "transfer_minutes": 60, "max_transfers": 1, "weekly_cap": 7}
  `

pub const three_passes = `
  {"name": "Passes", "base_fare": 2.00, "zone_fare": 0.50,
   "groups": {"student": {"discount_percent": 50}},
   "passes": [{"name": "Local", "price": 6.00, "boundaries": 0},
              {"name": "All zones", "price": 10.00},
              {"name": "School", "price": 3.00, "boundaries": 1, "groups": ["student"]}]}
  `

// A policy with a base fare of 2.00, a zone fare of 0.50 and these other fields.
pub fn zoned(name: Str, fields: [Str]) -> Text {
  `{"name": "` + name + `", "base_fare": 2.00, "zone_fare": 0.50, ` + fields.join(", ") + "}"
}

pub const local_pass = `"passes": [{"name": "Local", "price": 6.00, "boundaries": 0}]`

// The worked example for ann, of `three_riders`, under `today` and `capped`.
pub const ann_worked = `
  Day             Time   Zones   Today    Capped
  Fri 2027-03-05  08:00  1 to 2   2.00      2.50
  Fri 2027-03-05  08:45  2 to 2   2.00      0.00  transfer
  Fri 2027-03-05  12:00  2 to 2   2.00      2.00
  Fri 2027-03-05  17:00  2 to 1   2.00      0.50  daily cap
  Sat 2027-03-06  10:00  1 to 2   2.00      2.00  weekly cap
    Week total                   10.00      7.00
  Mon 2027-03-08  08:00  1 to 1   2.00      2.00
    Week total                    2.00      2.00
    Month total                  12.00      9.00
  `
