// Works out how far off each volunteer was, and ranks them.
import ./answer_key { AnswerKey }
import ./counts { Volunteer }

// A count, beside the number of birds that really went in.
pub data Tally { counted: Int, truth: Int }

// This is positive if too many were counted.
pub fn Tally.error(self) -> Int { @counted - @truth }

// The seconds from `start`, up to but not including `end`.
pub data Stretch { start: Size, end: Size, tally: Tally }

// A volunteer's worst stretch, and what could have misled them in it.
pub data Worst { stretch: Stretch, false_dives: Int, passes: Int, moments: List<Size> }

pub data Score { name: Text, total: Tally, stretches: List<Stretch>, worst: Worst? }

pub fn Score.birds_off(self) -> Int { @total.error().abs() }

pub data Standing { rank: Int, score: Score }

// Scores everyone, and lists them from the closest total to the furthest.
pub fn standings(volunteers: [Volunteer], key: AnswerKey) -> List<Standing> {
  var all = volunteers.map(volunteer => score_of(volunteer, key))
  all.sort_by(score => score.birds_off())  // The sort is stable, so ties keep the file's order.

  var ranked = List<Standing>(), rank = 1
  for at, score in all {
    if at > 0 and score.birds_off() > all[at - 1].birds_off() { rank = at + 1 }
    ranked.push(Standing { rank, score })
  }

  ranked
}

fn score_of(volunteer: Volunteer, key: AnswerKey) -> Score {
  last = volunteer.readings[volunteer.readings.size - 1]
  stretches = stretches_of(volunteer, key)
  Score {
    name: volunteer.name,
    total: Tally { counted: last.total, truth: key.totals.flock_size },
    worst: worst_of(stretches, key),
    stretches,
  }
}

fn stretches_of(volunteer: Volunteer, key: AnswerKey) -> List<Stretch> {
  var stretches = List<Stretch>(), start: Size = 0, so_far = 0
  for reading in volunteer.readings {
    truth = key.rows[start..reading.time].sum(row => row.entries)
    tally = Tally { counted: reading.total - so_far, truth }
    stretches.push(Stretch { start, end: reading.time, tally })
    (start, so_far) = (reading.time, reading.total)
  }

  stretches
}

fn worst_of(stretches: [Stretch], key: AnswerKey) -> Worst? {
  // Of those that tie, min_by returns the first.
  stretch = try stretches.min_by(stretch => -stretch.tally.error().abs())
  if stretch.tally.error() == 0 { return none }

  rows = key.rows[stretch.start..stretch.end]
  Worst {
    stretch,
    false_dives: rows.sum(row => row.false_dives),
    passes: rows.sum(row => row.passes),
    moments: key.moments.filter(second => stretch.start <= second < stretch.end),
  }
}
