import ./difficulty { Difficulty }
import ./roost { Move }
import ./sample_flights { flown }

fn Flight.dives(self, move: Move, second: Int) -> Int {
  @routes.count(route => route.move == move and route.at_rim / 25 == second)
}

test "the totals and each row are those of the dives that were flown" {
  (difficulty, limit) = each((Difficulty.easy, 3), (:medium, 8), (:hard, 15), (:expert, 25))
  played = flown(60, :house, difficulty, seed: 2)
  length = (played.roost.frame + 1) / 25
  lines = text(played).lines().map(line => "{line}")

  var inside = 0, busiest = 0
  for second, line in lines.last_items(length) {
    entries = played.dives(:entry, second)
    inside += entries
    busiest = max(busiest, entries)
    feints = "{played.dives(:false_dive, second)} {played.dives(:pass_behind, second)}"
    expected = "{clock(second)} {entries} {feints} {inside} {60 - inside} {"#".repeat(entries)}"
    expect line.words().list() == expected.words().list()
  }

  expect lines[lines.size - length - 1] == "  Time  Entries  False dives  Passes   Inside   In air"

  skimmed = played.routes.count(route => route.move is :false_dive)
  passed = played.routes.count(route => route.move is :pass_behind)
  expect lines[3] == "True count: 60 swifts in {clock(length)}"
  expect lines[4]
    == "Busiest second: {busiest} in (limit {limit})."
      + " Not counted: {skimmed} false dives and {passed} passes behind."
}

test "the moments are listed by rank, each with its own time and numbers" {
  played = flown(60, :house, :hard, seed: 2)
  var expected = "\nMost confusing moments\n"
  for index, moment in true_counts.confusing_moments(true_counts.seconds(played)) {
    reached = Move.all.sum(move => played.dives(move, moment.number))
    expected.add("{index + 1}. {clock(moment.number)}  {reached} reached the rim, ")
    expected.add("{played.dives(:entry, moment.number)} went in: {reasons(moment).join(", ")}.\n")
  }

  expect expected.contains("\n5. ") and text(played).contains("{expected}\n")
}

test "a moment's reasons are only those that it has" {
  (found, reason) = each(
    (true_counts.Distractions { false_dives: 2, passes: 0, bunched: 0 }, "2 false dives"),
    (true_counts.Distractions { false_dives: 0, passes: 1, bunched: 0 }, "1 pass behind"),
    (true_counts.Distractions { false_dives: 0, passes: 0, bunched: 1 }, "1 bunched entry"),
  )
  count = true_counts.Count { entries: 1, inside: 1, in_air: 9 }
  expect reasons(Second { number: 7, count, distractions: found }) == [reason]
}
