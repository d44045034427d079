// The volunteers' counts, and the rules for their heading and for each volunteer's row.
import ./csv_rows { BadCsv, Row, Rows, is_line_break }
import ./timing { clock, parse_short_clock }

// What a clicker can show.
pub type Clicks = Int where 0 <= it <= 99_999

// A running total, which covers the seconds before `time`.
pub data Reading { time: Size, total: Clicks }

// `readings` leaves out the blanks, and its last is the one at the end of the clip.
pub type Volunteer { pub readonly name: Text, pub readonly readings: List<Reading> }
  claim @readings.size > 0 and are_rising(@readings)

  // The name is printed, so it has no control character but a tab.
  claim every c in @name.chars { Int(c) == 9 or 0x20 <= Int(c) < 0x7f or Int(c) >= 0xa0 }

spec fn are_rising(readings: [Reading]) -> Bool {
  every later, reading in readings {
    reading.time > 0 and every earlier in 0..later {
      readings[earlier].time < reading.time and readings[earlier].total <= reading.total
    }
  }
}

pub fn Volunteer.last_reading(self) -> Reading { @readings[@readings.size - 1] }

// `times` has one for each column of readings, so its last is the clip's length.
pub data Counts { times: List<Size>, volunteers: List<Volunteer> }

// Whether there's someone to score, and everyone counted to the end of a clip of this length.
pub spec fn Counts.is_for(self, length: Int) -> Bool {
  @volunteers.size > 0
    and every volunteer in @volunteers { volunteer.last_reading().time == length }
}

// Reads the counts for a clip of `length` seconds.
pub fn parse(contents: [u8], length: Size) -> Counts {
  proved require length > 0
  claim if succeeds { result.is_for(length) }

  var rows = Rows.new(contents)
  heading = rows.next() else fail BadCsv { line: none, reason: "there's no heading" }
  times = times_in(heading, length)

  var volunteers = List<Volunteer>(), names = Set<Text>()
  while rows.next() is some(row) {
    volunteer = volunteer_in(row, times)
    if names.has(volunteer.name) { fail row.error("an earlier row has the same name") }
    names.add(volunteer.name)
    volunteers.push(volunteer)
  }

  if volunteers.is_empty() {
    fail BadCsv { line: none, reason: "there are no volunteers" }
  }

  Counts { times, volunteers }
}

spec fn are_column_times(times: [Size]) -> Bool {
  every later, time in times {
    time > 0 and every earlier in 0..later { times[earlier] < time }
  }
}

fn times_in(heading: Row, length: Size) -> List<Size> {
  proved require length > 0
  claim if succeeds { are_column_times(result) and result.last() == length }

  cells = heading.cells
  if cells.size < 2
      or cells[0].lower_ascii() != "name"
      or cells[cells.size - 1].lower_ascii() != "end" {
    fail heading.error("the heading has to be name, any times, and then end")
  }

  var times = List<Size>()
  for column in 1..cells.size - 1 {
    time = parse_short_clock(cells[column])
      else fail heading.error("the time in column {column + 1} isn't m:ss or mm:ss")
    previous = times.last() else 0
    if time <= previous {
      fail heading.error("{clock(time)} isn't after {clock(previous)}")
    }

    if time >= length {
      fail heading.error("{clock(time)} isn't before the clip's end, which is {clock(length)}")
    }

    times.push(time)
  }

  times.push(length)
  times
}

fn volunteer_in(row: Row, times: [Size]) -> Volunteer {
  proved require times.size > 0 and are_column_times(times)
  claim if succeeds { times.last() == result.last_reading().time }

  if row.cells.size != times.size + 1 {
    fail row.error(
      "it has {row.cells.size.with_noun("cell")}, and the heading has {times.size + 1}"
    )
  }

  name = row.cells[0]
  if name.is_empty() { fail row.error("the name is empty") }
  if name.chars.any(is_line_break) { fail row.error("the name has more than one line") }
  if name.chars.any(is_control) { fail row.error("the name has a control character") }

  var readings = List<Reading>()
  for column, time in times {
    invariant every reading in readings { column > 0 and reading.time <= times[column - 1] }
    invariant if column == times.size { readings.last()?.time == times.last() }

    cell = row.cells[column + 1]
    is_end = column == times.size - 1
    if cell.is_empty() and not is_end { continue }

    which = if is_end { "the reading at the end" } else { "the reading at {clock(time)}" }
    if cell.is_empty() { fail row.error("{which} is blank") }
    total = clicks_in(cell) else fail row.error("{which} isn't digits, from 0 to 99999")
    if readings.last() is some(previous) and total < previous.total {
      fail row.error("{which} is less than the one before it")
    }

    readings.push(Reading { time, total })
  }

  Volunteer { name, readings }
}

fn clicks_in(cell: Str) -> Clicks? { Clicks.of(try cell.parse_digits(10)) }

// A tab isn't counted, since it's a space.
fn is_control(c: Char) -> Bool { c is '\u{0}'..='\u{1f}' | '\u{7f}'..='\u{9f}' and c != '\t' }
