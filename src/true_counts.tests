import ./difficulty { Difficulty }
import ./sample_flights { flown }

test "each second matches a plain count of the dives" (difficulty: Difficulty, seed: Int) {
  set_time_limit(120s)
  played = flown(15, :house, difficulty, seed)
  frames_of = played.routes.map(route => (route.move, route.at_rim))
  entries = frames_of.filter(dive => dive.0 is :entry).map(dive => dive.1)
  all = seconds(played)
  expect all.size * 25 == played.roost.frame + 1
  for number, second in all {
    moves = frames_of.filter(dive => dive.1 / 25 == number).map(dive => dive.0)
    inside = entries.count(frame => frame / 25 <= number)
    bunched = entries.count(frame => {
      frame / 25 == number and entries.count(other => (other - frame).abs() <= 1) > 1
    })

    expect second.number == number
    expect second.count
      == Count { entries: moves.count(move => move is :entry), inside, in_air: 15 - inside }
    expect second.distractions == Distractions {
      false_dives: moves.count(move => move is :false_dive),
      passes: moves.count(move => move is :pass_behind),
      bunched,
    }
  }
}

fn second_with(
  number: Int,
  entries: Size,
  false_dives: Size,
  passes: Size,
  bunched: Size,
) -> Second {
  count = Count { entries, inside: entries, in_air: 0 }
  Second { number, count, distractions: Distractions { false_dives, passes, bunched } }
}

test "the five worst seconds are listed, the worst first and ties in order of time" {
  all = [
    second_with(0, 0, 1, 0, 0),
    second_with(1, 0, 0, 1, 0),
    second_with(2, 4, 0, 0, 2),
    second_with(3, 1, 1, 0, 0),
    second_with(4, 5, 2, 1, 2),
    second_with(5, 2, 1, 0, 0),
  ]
  expect confusing_moments(all).map(second => second.number) == [4, 2, 5, 1, 3]
}

test "a second with nothing misleading is never listed, however busy" {
  expect confusing_moments([second_with(0, 8, 0, 0, 0), second_with(1, 0, 0, 0, 0)]).is_empty()
}
