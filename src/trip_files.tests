import sim
import system { FakeDisk }
import ./plain_reader { any_file, outcome, read_plainly }
import ./samples { salt }

with Fs, Disk, FileInfo, FileControl = FakeDisk.new()

fn read_text(text: [u8], sizes: Sizes) -> plain_reader.Outcome {
  Fs.files["trips"] = copy text
  outcome(() => read("trips", salt, sizes) catch io.Error(e) { panic("{e}") })
}

test "wherever a file is cut, it gives the plain reader's month or mistake" (round: u8) {
  text = any_file()
  sizes = Sizes {
    piece_bytes: sim.one_of([19, 20 + Sim.below(300), 1500, 100_000]),
    job_pieces: 1 + Sim.below(2),
    round_jobs: 1 + round % 3,
  }

  expect read_text(text, sizes) == outcome(() => read_plainly(text))
}

// Each bit of `quoted` puts one of the cells in quotes.
fn quoting(line: Str, quoted: Int) -> Text {
  cells = line.split(',').list()
  List
    .filled_by(cells.size, at => if (quoted >> at) & 1 == 1 {
      "\"{cells[at]}\""
    } else {
      Text(cells[at])
    })
    .join(",")
}

test "only a file's first line may start with a byte-order mark, whatever is in quotes" {
  trip = "al,a,2027-02-01T08:00,1,2"
  for quoted in 0..32 {
    lines = ["", rows.header, trip, trip, trip].map(line => quoting(line, quoted * Int(line != "")))
    for first in 0..2 {
      for marked in first..lines.size {
        var changed = copy lines
        changed[marked].insert(0, "\u{feff}")
        found = read_text(changed[first..].join("\n"), Sizes {})
        if marked == first {
          expect found is :read(file) and file.month.trip_count() == 3
        } else {
          expect found is :bad_line(bad) and bad.line_number == marked - first + 1
        }
      }
    }
  }
}

test "a line may be much longer than a piece, and the last needs no line feed" {
  line = "{"n".repeat(2000)},a,2027-02-01T08:00,1,2"
  text = "{rows.header}\n{line}\n{line}\nal,a,2027-02-01T08:00,1,2\n{line}"
  expect read_text(text, Sizes { piece_bytes: 100 }) == :read(read_plainly(text))
}

test "no trip is lost or doubled, wherever the month moves on" {
  // The riders are soon all known, and the pieces after April's line are valid in either month.
  april = each(0..40)
  var text = "{rows.header}\n"
  for n in 0..40 {
    text.add("r{n % 2},a,{if n == april { "2027-04-01" } else { "2027-03-30" }}T08:00,{n},0\n")
  }

  expect read_text(text, Sizes { piece_bytes: 90, job_pieces: 2, round_jobs: 2 })
    == :read(read_plainly(text))
}

test "pieces that are scanned at the same time are added in order" {
  // Each rider's trips are all in one minute, so only the file's order decides theirs.
  var text = "{rows.header}\n"
  for n in 0..40 { text.add("r{n % 5},a,2027-02-01T08:00,{n},0\n") }
  expected = read_plainly(text)
  simulate(only: [], () => {
    expect read_text(text, Sizes { piece_bytes: 100, job_pieces: 1, round_jobs: 4 })
      == :read(expected)
  })
}
