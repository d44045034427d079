// Reads an answer sheet back from its text, and refuses one that's cut short or doesn't add up.
import ./chimney { Chimney }
import ./difficulty { Difficulty }
import ./sheet_writer
import ./timing { clock, parse_clock }

// This is wider than FlockSize, since sheets from before that limit still serve. No flock this
// large could be flown.
pub type Birds = Int where 0 <= it < 1 << 32

// One second of the sheet's table.
pub data Row { entries: Birds, false_dives: Birds, passes: Birds, inside: Birds, in_air: Birds }

// What the top of the sheet says of the whole clip. `length` is in seconds.
pub data Totals {
  flock_size: Birds,
  length: Size,
  busiest: Birds,
  false_dives: Birds,
  passes: Birds,
}

// The totals that the sheet's options asked for.
data Request { flock_size: Birds, length: Size? }

data Moment { second: Size, reached_rim: Birds, entries: Birds }

// A sheet that's whole and adds up.
pub type Sheet {
  pub readonly options: Text,
  pub readonly headline: Text,
  pub readonly totals: Totals,
  pub readonly rows: List<Row>,
  pub readonly moments: List<Size>,  // The confusing seconds, in order of time.
}
  claim adds_up(@rows, @totals)

spec fn adds_up(rows: [Row], totals: Totals) -> Bool {
  rows.size == totals.length
    and totals.flock_size > 0
    and rows.sum(row => row.entries) == totals.flock_size
    and rows.sum(row => row.false_dives) == totals.false_dives
    and rows.sum(row => row.passes) == totals.passes
    and (any row in rows { row.entries == totals.busiest })
    and every second, row in rows {
      row.entries <= totals.busiest
        and row.inside == rows[..second + 1].sum(earlier => earlier.entries)
        and row.inside + row.in_air == totals.flock_size
    }
}

pub type BadSheet =
  | not_a_sheet
  | unreadable_line(number: Int)
  | lacks_second(Int)
  | wrong_row(second: Int)
  | wrong_moment(second: Int)
  | wrong_totals

pub fn BadSheet.message(self) -> Text {
  match self {
    :not_a_sheet => "it isn't an answer sheet"
    :unreadable_line(number) => "line {number} isn't what an answer sheet has there"
    :lacks_second(second) => "the sheet lacks the second {clock(second)}"
    :wrong_row(second) => "Entries, Inside and In air don't add up at {clock(second)}"
    :wrong_moment(second) => "the confusing moment at {clock(second)} disagrees with the table"
    :wrong_totals => "the sheet's totals disagree with its table"
  }
}

pub fn parse(contents: [u8]) -> Sheet {
  text = contents.utf8() else fail BadSheet.not_a_sheet
  var lines = Lines.new(text)
  if not lines.skip(sheet_writer.title) { fail BadSheet.not_a_sheet }

  (options, asked_for) = lines.read(line => (line.trim(), try request_in(line)))
  (headline, (flock_size, length)) = lines.read(line => (line.trim(), try headline_in(line)))
  (busiest, false_dives, passes) = lines.read(totals_in)
  totals = Totals { flock_size, length, busiest, false_dives, passes }

  if not lines.skip(sheet_writer.moments_heading) { fail lines.error() }
  var moments = List<Moment>()
  while not lines.skip(sheet_writer.table_heading) {
    moments.push(lines.read(line => moment_in(line, moments.size + 1)))
  }

  if not lines.skip(sheet_writer.column_names.join(" ")) { fail lines.error() }
  var rows = List<Row>()
  while not lines.is_done() {
    (second, row) = lines.read(row_in)
    if second > rows.size { fail BadSheet.lacks_second(rows.size) }
    if second < rows.size { fail BadSheet.wrong_row(second) }
    rows.push(row)
  }

  check_table(rows, totals)
  if asked_for.flock_size != flock_size { fail BadSheet.wrong_totals }
  if asked_for.length is some(seconds) and seconds != length { fail BadSheet.wrong_totals }
  Sheet { options, headline, totals, rows, moments: checked_moments(moments, rows) }
}

fn check_table(rows: [Row], totals: Totals) {
  proved require totals.flock_size > 0
  claim succeeds == adds_up(rows, totals)

  if rows.size < totals.length { fail BadSheet.lacks_second(rows.size) }

  var inside = 0
  for second, row in rows {
    invariant inside == rows[..second].sum(earlier => earlier.entries)

    inside += row.entries
    if row.inside != inside or row.in_air != totals.flock_size - inside {
      fail BadSheet.wrong_row(second)
    }
  }

  agrees = totals.length == rows.size
    and totals.flock_size == inside
    and totals.busiest == rows.map(row => row.entries).max()
    and totals.false_dives == rows.sum(row => row.false_dives)
    and totals.passes == rows.sum(row => row.passes)
  if not agrees { fail BadSheet.wrong_totals }
}

// Returns the moments' seconds, in order of time.
fn checked_moments(moments: [Moment], rows: [Row]) -> List<Size> {
  var seconds = Set<Size>()
  for moment in moments {
    agrees = rows.get(moment.second) is some(row)
      and moment.entries == row.entries
      and moment.reached_rim == row.entries + row.false_dives + row.passes
    if not agrees or seconds.has(moment.second) { fail BadSheet.wrong_moment(moment.second) }
    seconds.add(moment.second)
  }

  seconds.keys().sorted()
}

// A sheet's lines, and the position of the next one to read. Blank lines are passed over.
type Lines { all: List<Str>, at: Size }

fn Lines.new(text: Str) -> Lines {
  var lines = Lines { all: text.lines(), at: 0 }
  lines.skip_blanks()
  lines
}

fn Lines.is_done(self) -> Bool { @at >= @all.size }

fn Lines.skip_blanks(edit self) {
  while not @is_done() and @all[@at].is_blank() { @at += 1 }
}

// Moves past the next line if it has these words, and returns whether it did.
fn Lines.skip(edit self, expected: Str) -> Bool {
  if @is_done() or @all[@at].words().list() != expected.words().list() { return false }
  @at += 1
  @skip_blanks()
  true
}

// Returns what `parse_line` finds in the next line, and fails if that's none.
fn Lines.read<T>(edit self, parse_line: fn(Str) -> T?) -> T {
  if @is_done() { fail @error() }
  found = parse_line(@all[@at]) else fail @error()
  @at += 1
  @skip_blanks()
  found
}

// The failure for a next line that isn't the one that's expected.
fn Lines.error(self) -> BadSheet {
  if @is_done() { :lacks_second(0) } else { :unreadable_line(@at + 1) }
}

fn birds_in(word: Str) -> Birds? {
  number = try word.replace(",", "").parse_digits(10)
  if word == "{number}" or word == number.with_commas() { Birds.of(number) } else { none }
}

fn request_in(line: Str) -> Request? {
  words = line.words().list()
  ["--birds", birds, "--chimney", chimney, "--difficulty", difficulty, "--seed", seed, ..] =
    words else return none
  _ = (try Chimney.from_name(chimney), try Difficulty.from_name(difficulty), try seed.to_int())
  length: Size? = match words[8..] {
    [] => none
    ["--length", time] => try parse_clock(time)
    else => return none
  }

  Request { flock_size: try birds_in(birds), length }
}

// Returns the true count and the clip's length.
fn headline_in(line: Str) -> (Birds, Size)? {
  ["True", "count:", count, "swift" | "swifts", "in", length] = line.words().list() else return none
  flock_size = try birds_in(count)
  if flock_size == 0 { return none }
  (flock_size, try parse_clock(length))
}

// Returns the entries in the busiest second, the false dives and the passes.
fn totals_in(line: Str) -> (Birds, Birds, Birds)? {
  (first, some(second)) = line.cut_text("counted:") else return none
  ["Busiest", "second:", busiest, "in", "(limit", _, "Not"] = first.words().list() else return none
  [dives, "false", "dive" | "dives", "and", passes, "pass" | "passes", "behind."] =
    second.words().list() else return none
  (try birds_in(busiest), try birds_in(dives), try birds_in(passes))
}

fn moment_in(line: Str, rank: Int) -> Moment? {
  [number, time, reached, "reached", "the", "rim,", entries, "went", "in:", ..] =
    line.words().list() else return none
  if number != "{rank}." { return none }
  Moment {
    second: try parse_clock(time),
    reached_rim: try birds_in(reached),
    entries: try birds_in(entries),
  }
}

// Returns the row's second, and the row.
fn row_in(line: Str) -> (Size, Row)? {
  [time, entries, false_dives, passes, inside, in_air] =
    line.trim().trim_end_chars("#").words().list() else return none
  row = Row {
    entries: try birds_in(entries),
    false_dives: try birds_in(false_dives),
    passes: try birds_in(passes),
    inside: try birds_in(inside),
    in_air: try birds_in(in_air),
  }

  (try parse_clock(time), row)
}
