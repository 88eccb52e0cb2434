// Reads a trips file on every core. It's cut into pieces, which are scanned side by side and added
// in order, a round of pieces at a time.
import cores
import io
import ./cohorts { Log }
import ./directory { Directory, Salt }
import ./reader { Reader, TripFile }
import ./rows { Calendar }
import ./scanner { Batch, Scanner }

// A piece should fit in one core's cache, with what's found in it. A core takes a job of several
// pieces, and uses the same room for them all.
pub data Sizes {
  piece_bytes: Size where it > 0 = 96 * 1024,
  job_pieces: Size where it > 0 = 12,
  round_jobs: Size where it > 0 = 48,
}

type Piece =
  | within(start: Size, end: Size)  // the lines that start in this part of a file
  | held(lines: List<u8>)           // whole lines from a pipe

// `size` is the file's when it was opened, and none for a pipe.
type Source { file: read io.File, size: Size?, calendar: Calendar }

// A piece is read with this much more, which nearly always has the end of its last line.
const overlap = 256

// Reads the lines that start from `start` up to `end`, and returns where they are in `buffer`.
fn Source.read_lines(self, start: Size, end: Size, edit buffer: List<u8>) -> (Size, Size) {
  size = @size else panic("a pipe's pieces are held")
  var extra = overlap
  loop {
    // A line starts after a line feed, so this reads from a byte earlier.
    count = min(end + extra, size) - (start - 1)
    buffer.grow_to(count, 0)
    edit bytes = buffer[..count]
    if @file.read_at(start - 1, edit bytes) < count { fail @file.error(:changed) }
    first = bytes[..end - start].find('\n') else return (0, 0)
    if bytes[end - start..].find('\n') is some(last) { return (first + 1, end - start + last + 1) }
    if end + extra >= size { return (first + 1, count) }
    extra *= 4
  }
}

// Calls `use` with a piece's lines.
fn Source.with_lines<T: Owned, E>(
  self,
  piece: Piece,
  edit buffer: List<u8>,
  use: fn([u8]) -> T fails E,
) -> T {
  match piece {
    :held(lines) => use(lines)
    :within(start, end) => {
      (from, to) = @read_lines(start, end, edit buffer)
      use(buffer[from..to])
    }
  }
}

// Returns each piece's batch, or none if it has a mistake or a trip in a later month.
fn Source.scan(self, job: [Piece], riders: Directory) -> List<Batch?> {
  var buffer = List<u8>(), room = Scanner()
  job.map(piece => @with_lines(piece, edit buffer, lines => {
    room.scan(lines, @calendar, riders) catch _ { none }
  }))
}

// `pieces` counts those of this round that have been added, which stops at one with no batch, or
// with a mistake.
type Progress { month: Reader, pieces: Size = 0, runs: Size = 0, is_stuck: Bool = false }

fn Progress.add(edit self, scanned: Batch?) {
  if not @is_stuck and scanned is some(batch) and @month.add_strangers(batch) {
    @pieces += 1
    @runs += batch.runs
  } else {
    @is_stuck = true
  }
}

// For where most riders are new. The scans look nobody up, so one core can add to the directory
// while the others go on scanning.
fn Source.add_new_riders(self, jobs: [[Piece]], take month: Reader) -> Progress {
  nobody = Directory(month.riders.salt)
  cores.fold(
    jobs,
    :in_order,
    Progress { month },
    job => @scan(job, nobody),
    (edit progress, take batches) => for scanned in take batches { progress.add(scanned) },
  )
}

// Nothing is logged from a piece with no batch on, since those that follow may be scanned again.
type Logged { logs: List<Log>, batches: List<Batch?> = [], is_stuck: Bool = false }

// For where most riders have been seen before. Every core looks them up, so the directory can't
// change until the round ends.
fn Source.add_known_riders(self, jobs: [[Piece]], take month: Reader) -> Progress {
  Logged { logs, batches, .. } = take cores.fold(
    jobs,
    :in_order,
    Logged { logs: month.logs.take() },
    job => @scan(job, month.riders),
    (edit logged, take found) => {
      for edit scanned in found {
        if not logged.is_stuck and edit scanned is some(batch) {
          reader.log_known(edit logged.logs, replace(edit batch.known, scanner.Known {}))
        } else {
          logged.is_stuck = true
        }
      }

      logged.batches.append(found)
    },
  )

  month.logs = logs
  var progress = Progress { month }
  for scanned in take batches { progress.add(scanned) }
  progress
}

// Reads a piece that couldn't be added a line at a time. That either moves on to a later month, or
// fails with the first mistake and its place.
fn Source.add_lines(self, piece: Piece, edit month: Reader) {
  var buffer = List<u8>()
  @with_lines(piece, edit buffer, lines => {
    var at: Size = 0
    while at < lines.size {
      (line, next) = rows.line_at(lines, at)
      month.add_line(line)
      at = next
    }
  })

  if month.calendar == @calendar { fail @file.error(:changed) }
}

// Returns the whole lines in about the next `size` bytes, or all that's left.
fn next_lines(edit input: io.Reader, size: Size) -> List<u8> {
  var wanted = size
  loop {
    has_ended = input.fill(wanted) < wanted
    bytes = input.buffered().first_items(wanted)
    count = if has_ended { bytes.size } else { (bytes.find_last('\n') else -1) + 1 }
    if has_ended or count > 0 {
      lines = copy bytes[..count]
      input.skip(count)
      return lines
    }

    wanted *= 2
  }
}

// Pieces are read at different times. If the file changes meanwhile, they could make up a month or
// a mistake that it never had, so it's refused.
pub fn read(path: Path, salt: Salt, sizes: Sizes = Sizes {}) -> TripFile {
  file = io.open(path)
  opened = file.stat()
  month = read_pieces(file, salt, sizes) catch e {
    check_unchanged(file, opened)
    fail e
  }

  check_unchanged(file, opened)
  month
}

fn check_unchanged(file: io.File, opened: io.Stat) {
  if opened.kind is not :file { return }
  now = file.stat()
  if now.size != opened.size or now.modified != opened.modified { fail file.error(:changed) }
}

fn read_pieces(file: io.File, salt: Salt, sizes: Sizes) -> TripFile {
  var input = file.reader(), month = Reader(salt)

  // A scan needs to know the month so far.
  while month.calendar is none { month.add_line(input.read_line() else return month.finish()) }

  file_size = input.size()
  var at = input.position(), are_most_new = true, round = List<Piece>()
  loop {
    source = Source { file, size: file_size, calendar: month.calendar else panic("it was set") }
    while round.size < sizes.round_jobs * sizes.job_pieces {
      if source.size is some(size) {
        if at >= size { break }
        round.push(:within(at, min(at + sizes.piece_bytes, size)))
        at += sizes.piece_bytes
      } else {
        lines = next_lines(edit input, sizes.piece_bytes)
        if lines.is_empty() { break }
        round.push(:held(lines))
      }
    }

    if round.is_empty() { return month.finish() }
    jobs = round.chunks(sizes.job_pieces).list()
    riders_before = month.riders.labels.size()
    var progress = if are_most_new {
      source.add_new_riders(jobs, month)
    } else {
      source.add_known_riders(jobs, month)
    }

    month = take progress.month
    if progress.is_stuck { source.add_lines(round[progress.pieces], edit month) }
    round.remove_range(0, progress.pieces + Int(progress.is_stuck))
    are_most_new = (month.riders.labels.size() - riders_before) * 2 > progress.runs
  }
}
