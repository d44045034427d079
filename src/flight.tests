import shading { Vec3 }
import ./chimney { project }
import ./sample_flights { flown }

// A small flock, as generated tests can afford.
data SmallSetup { flock_size: SmallFlock, chimney: Chimney, difficulty: Difficulty, seed: Int }
type SmallFlock = Int where 1 <= it <= 12

fn SmallSetup.setup(self, length: Length? = none) -> Setup {
  Setup { flock_size: @flock_size, chimney: @chimney, difficulty: @difficulty, seed: @seed, length }
}

// Returns the dives that are planned, in order, and those that are flown.
fn cues_and_routes(setup: Setup) -> (List<Cue>, List<Route>) {
  (Flight(setup).cues.reversed(), play(setup, _ => {}).routes)
}

// Watches a clip as a perfect observer would, from the birds' positions alone, and compares what it
// sees with the record.
fn observe(setup: Setup) {
  var before = List<Vec3>(), vanished = List<Int?>(), passes = 0
  vanished.grow_to(setup.flock_size, none)
  finished = play(setup, flight => {
    for id, was in before {
      now = flight.birds[id].position
      expect (now - was).length() < 0.7  // No bird jumps: this is 17.5 meters a second.
      if was.y > 0 and now.y <= 0 {
        expect setup.chimney.covers(project(now))
        if now.xz().length() < setup.chimney.mouth_radius() {
          expect vanished[id] is none
          vanished[id] = flight.roost.frame
        } else {
          passes += 1
        }
      }
    }

    expect flight.birds_in_air().size == vanished.count(frame => frame is none)
    before = flight.birds.map(bird => bird.position)
  })

  entries = vanished.map(frame => frame else panic("every bird goes in"))
  expect finished.roost.birds == entries.map(frame => roost.Activity.inside(frame))
  expect finished.routes.count(route => route.move is :pass_behind) == passes
  expect finished.routes.filter(route => route.move is :entry).map(route => route.at_rim)
    == entries.sorted()
  for start in entries {
    expect entries.count(frame => start <= frame < start + 25) <= setup.difficulty.entry_limit
  }

  expect finished.cues.is_empty()
  expect (finished.roost.frame + 1) % 25 == 0
  expect entries.all(frame => frame + 25 <= finished.roost.frame)
  if setup.length is some(length) {
    expect finished.roost.frame + 1 == 25 * length.seconds
    expect entries.any(frame => frame / 25 >= length.seconds - 5)
    expect finished.routes[0].at_rim == 5 * 25 + approach_frames
  }
}

test "the record agrees with what the birds are seen to do" (small: SmallSetup) {
  set_time_limit(120s)
  observe(small.setup())
}

test "it also agrees in a flock that's large enough to reach the entry limit" {
  set_time_limit(120s)
  (difficulty, flock_size) =
    each((Difficulty.easy, 40), (:medium, 90), (:hard, 150), (:expert, 250))
  observe(Setup { flock_size, chimney: each(Chimney.all), difficulty, seed: 1 })
}

test "a small flock fills the length that it's given" (small: SmallSetup) {
  set_time_limit(120s)
  observe(small.setup(Length { seconds: each(20, 45) }))
}

test "the most birds that fit in a length all go in, and no dive is held up" {
  set_time_limit(120s)
  (difficulty, flock_size) =
    each((Difficulty.easy, 39), (:medium, 104), (:hard, 195), (:expert, 325))
  length = Length { seconds: 20 }
  setup = Setup { flock_size, chimney: :mill, difficulty, seed: each(1..4), length }
  observe(setup)

  (cues, routes) = cues_and_routes(setup)
  var at_rim = approach_frames
  for index, route in routes {
    at_rim += cues[index].wait_frames
    expect route.at_rim == at_rim and route.move == cues[index].move
  }
}

test "the birds of a full clip don't go in by volleys" {
  set_time_limit(120s)
  (difficulty, flock_size) = each((Difficulty.expert, 1325), (:hard, 795))
  var by_frame = Map<Int, Int>()
  for route in flown(flock_size, :school, difficulty, length: Length { seconds: 60 }).routes {
    if route.move is :entry { by_frame.increment(route.at_rim) }
  }

  expect by_frame.values().filter(birds => birds > 2) == []
}

test "the script is flown in order, and no dive comes early" (small: SmallSetup) {
  set_time_limit(120s)
  (cues, routes) = cues_and_routes(small.setup())
  expect routes.map(route => route.move) == cues.map(cue => cue.move)

  var previous = approach_frames
  for index, route in routes {
    expect route.at_rim - previous >= cues[index].wait_frames
    previous = route.at_rim
  }
}

test "circling birds keep flying above the rim, and each dive comes to it on time" {
  setup = Setup { flock_size: 40, chimney: each(Chimney.all), difficulty: :hard, seed: 3 }
  var before = List<Bird>()
  _ = play(setup, flight => {
    for id, was in before {
      if flight.roost.birds[id] is not :circling { continue }
      now = flight.birds[id].position
      expect now.y >= 0.5 and (now - was.position).length() > 0.1
    }

    for route in flight.routes {
      if route.at_rim != flight.roost.frame { continue }
      seen = project(flight.birds[route.bird_id].position)
      expect seen.x.abs() < setup.chimney.width / 2 and seen.y.abs() < 0.15
    }

    before = flight.birds
  })
}
