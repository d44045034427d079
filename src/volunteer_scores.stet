// Works out how far off each volunteer was, and ranks them.
import ./counts { Clicks, Volunteer }
import ./sheet_reader { Sheet, Birds }

// A count, beside the number of birds that really went in.
pub data Tally { counted: Clicks, truth: Birds }

// This is positive if too many were counted.
pub fn Tally.error(self) -> Int { @counted - @truth }

// The seconds from `start`, up to but not including `end`.
pub data Stretch { start: Size, end: Size, tally: Tally }

// A volunteer's worst stretch, and what could have misled them in it.
pub data Worst { stretch: Stretch, false_dives: Int, passes: Int, moments: List<Size> }

pub data Score { name: Text, total: Tally, stretches: List<Stretch>, worst: Worst? }

pub fn Score.birds_off(self) -> Int { @total.error().abs() }

// As a claim on birds_off itself, this would stop the prover from following a sort by it.
pub proof fn over_and_under_are_alike(score: Score) {
  claim score.birds_off()
    == max(score.total.counted - score.total.truth, score.total.truth - score.total.counted)
}

spec fn is_closest_first(all: [Score]) -> Bool {
  every later, score in all {
    every earlier in 0..later { all[earlier].birds_off() <= score.birds_off() }
  }
}

// Scores everyone, and lists them from the closest total to the furthest.
pub fn closest_first(volunteers: [Volunteer], sheet: Sheet) -> List<Score> {
  proved require every volunteer in volunteers { volunteer.last_reading().time == sheet.rows.size }

  // Everyone is listed exactly once, with a score that comes from their own readings alone.
  claim is_permutation(result, volunteers.map(volunteer => score_of(volunteer, sheet)))
  claim is_closest_first(result)

  var all = volunteers.map(volunteer => score_of(volunteer, sheet))
  all.sort_by(score => score.birds_off())  // The sort is stable, so ties keep the file's order.
  all
}

pub fn Score.rank_among(self, all: [Score]) -> Int {
  proved require is_closest_first(all)
  claim result == 1 + all.count(other => other.birds_off() < @birds_off())

  1 + all.partition_point(other => other.birds_off() < @birds_off())
}

// Whether each second of a clip is in exactly one of the stretches.
spec fn covers_once(stretches: [Stretch], length: Int) -> Bool {
  every second in 0..length {
    stretches.count(stretch => stretch.start <= second < stretch.end) == 1
  }
}

spec fn is_true(stretch: Stretch, sheet: Sheet) -> Bool {
  stretch.start < stretch.end <= sheet.rows.size
    and stretch.tally.truth == sheet.rows[stretch.start..stretch.end].sum(row => row.entries)
}

fn score_of(volunteer: Volunteer, sheet: Sheet) -> Score {
  proved require volunteer.last_reading().time == sheet.rows.size
  claim result.name == volunteer.name and result.total.counted == volunteer.last_reading().total
  claim result.total.truth == sheet.totals.flock_size
  claim covers_once(result.stretches, sheet.totals.length)

  // A true count is of entries alone, and never of false dives or passes.
  claim every stretch in result.stretches { is_true(stretch, sheet) }
  claim result.stretches.sum(stretch => stretch.tally.truth) == sheet.totals.flock_size
  claim result.stretches.sum(stretch => stretch.tally.counted - stretch.tally.truth)
    == result.total.counted - result.total.truth

  stretches = stretches_of(volunteer, sheet)
  Score {
    name: volunteer.name,
    total: Tally { counted: volunteer.last_reading().total, truth: sheet.totals.flock_size },
    worst: worst_of(stretches, sheet),
    stretches,
  }
}

fn stretches_of(volunteer: Volunteer, sheet: Sheet) -> List<Stretch> {
  proved require volunteer.last_reading().time == sheet.rows.size
  claim covers_once(result, sheet.rows.size)
  claim every stretch in result { is_true(stretch, sheet) }
  claim result.sum(stretch => stretch.tally.truth) == sheet.totals.flock_size
  claim result.sum(stretch => stretch.tally.counted - stretch.tally.truth)
    == volunteer.last_reading().total - sheet.totals.flock_size

  var stretches = List<Stretch>(), start: Size = 0, so_far = 0
  for at, reading in volunteer.readings {
    invariant start == if at == 0 { 0 } else { volunteer.readings[at - 1].time }
    invariant so_far == if at == 0 { 0 } else { volunteer.readings[at - 1].total }
    invariant covers_once(stretches, start)
    invariant every stretch in stretches { is_true(stretch, sheet) and stretch.end <= start }
    invariant stretches.sum(stretch => stretch.tally.truth)
      == sheet.rows[..start].sum(row => row.entries)
    invariant stretches.sum(stretch => stretch.tally.counted - stretch.tally.truth)
      == so_far - sheet.rows[..start].sum(row => row.entries)

    truth = sheet.rows[start..reading.time].sum(row => row.entries)
    tally = Tally { counted: reading.total - so_far, truth }
    stretches.push(Stretch { start, end: reading.time, tally })
    (start, so_far) = (reading.time, reading.total)
  }

  stretches
}

fn worst_of(stretches: [Stretch], sheet: Sheet) -> Worst? {
  // Of those that tie, min_by returns the first.
  stretch = try stretches.min_by(stretch => -stretch.tally.error().abs())
  if stretch.tally.error() == 0 { return none }

  rows = sheet.rows[stretch.start..stretch.end]
  Worst {
    stretch,
    false_dives: rows.sum(row => row.false_dives),
    passes: rows.sum(row => row.passes),
    moments: sheet.moments.filter(second => stretch.start <= second < stretch.end),
  }
}
