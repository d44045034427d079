// Works out how the volunteers did as a group.
import ./volunteer_scores { Score, Tally }

// The median of some volunteers' counts. It's kept in half birds, since it may end in .5.
pub data Median { counters: Size, halves: Int, truth: Int }

pub data GroupStretch { start: Size, end: Size, median: Median }

pub data Group { total: Median, within_a_tenth: Size, stretches: List<GroupStretch> }

// `times` are those of the counts' columns. There has to be at least one score.
pub fn of(all: [Score], times: [Size]) -> Group {
  var tallies = Map<(Size, Size), List<Tally>>()
  for score in all {
    for stretch in score.stretches {
      tallies.get_or_insert((stretch.start, stretch.end), []).push(stretch.tally)
    }
  }

  var stretches = List<GroupStretch>(), start: Size = 0
  for end in times {
    if tallies.get((start, end)) is some(found) {
      stretches.push(GroupStretch { start, end, median: median_of(found) })
    }

    start = end
  }

  Group {
    total: median_of(all.map(score => score.total)),
    within_a_tenth: all.count(score => 10 * score.birds_off() <= score.total.truth),
    stretches,
  }
}

// The tallies are all for the same seconds.
fn median_of(tallies: [Tally]) -> Median {
  counted = tallies.map(tally => tally.counted).sorted()
  halves = counted[(counted.size - 1) / 2] + counted[counted.size / 2]
  Median { counters: counted.size, halves, truth: tallies[0].truth }
}
