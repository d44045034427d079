// Plays a clip frame by frame. The script says when a bird should dive, the Roost says whether it
// may, and each bird then flies as the Roost's record of it says.
import random { Rng }
import ./chimney { Chimney }
import ./difficulty { Difficulty }
import ./flocking { Bird, lowest_circling }
import ./length { Length }
import ./roost { Activity, FlockSize, Move, Roost }
import ./route { Route }
import ./script { Cue }
import ./timetable
import ./timing { approach_frames, frames_per_second, recovery_frames }

// A bird this many meters from the mouth can reach it on time at a natural speed.
const best_diving_distance: F32 = 4.8

// All that decides what happens in a clip. With no length, it lasts as long as the flock takes.
pub data Setup {
  flock_size: FlockSize,
  chimney: Chimney,
  difficulty: Difficulty,
  seed: Int,
  length: Length? = none,
}

// Whether a bird is still bound by this route. An entry binds it for good.
spec fn is_current(route: Route, frame: Int) -> Bool {
  route.move is :entry or frame < route.at_rim + recovery_frames
}

// Whether the Roost's record of a bird says the same as its route.
spec fn is_record_of(activity: Activity, route: Route) -> Bool {
  match activity {
    :entering(frame) | :inside(frame) => route.move is :entry and frame == route.at_rim
    :feinting(until) => route.move is not :entry and until == route.at_rim + recovery_frames
    :circling => false
  }
}

// How many routes of this kind reach the rim during the second that begins at `start`.
pub spec fn dives_in_second(routes: [Route], move: Move, start: Int) -> Int {
  routes.count(route => route.move == move and start <= route.at_rim < start + frames_per_second)
}

pub type Flight {
  pub readonly setup: Setup,
  pub readonly roost: Roost,
  pub readonly routes: List<Route>,  // Every dive so far, in order.
  birds: List<Bird>,                 // By id, as in the Roost.
  latest_route: Map<Int, Int>,       // From a bird's id to a position in `routes`.
  cues: List<Cue>,                   // The rest of the script, with the next cue last.
  waited: Int,                       // Frames since the last cue was played.
  rng: Rng,
}
  claim @roost.flock_size == @setup.flock_size and @roost.difficulty == @setup.difficulty
  claim if @setup.length is not none { @roost.volley_limit == timetable.largest_volley }
  claim @birds.size == @setup.flock_size

  // Each bird that the Roost has diving or inside was sent on a route that says the same.
  claim every id, activity in @roost.birds {
    if activity is not :circling {
      @latest_route.get(id) is some(index)
        and 0 <= index < @routes.size
        and @routes[index].bird_id == id
        and is_record_of(activity, @routes[index])
    }
  }

  // Each route is its bird's only one until it's over, and the Roost has that bird on it.
  claim every index, route in @routes {
    route.bird_id < @roost.birds.size
      and if is_current(route, @roost.frame) {
        @latest_route.get(route.bird_id) == index
          and is_record_of(@roost.birds[route.bird_id], route)
      }
  }

  // A bird that makes a false dive or a pass isn't counted until after it's back in the funnel.
  claim every route in @routes {
    if route.move is not :entry
        and @roost.birds.get(route.bird_id) is some(:entering(frame) | :inside(frame)) {
      frame > route.at_rim + recovery_frames
    }
  }

  // The routes are in order of time, which the answers' searches rely on.
  claim every later, route in @routes {
    approach_frames <= route.at_rim <= @roost.frame + approach_frames
      and every earlier in 0..later { @routes[earlier].at_rim <= route.at_rim }
  }

  // In any second, the Roost counts as many birds as have routes that end in the flue.
  claim every start: Int {
    dives_in_second(@routes, :entry, start)
      == @roost.birds.count(bird => roost.enters_in_second(bird, start))
  }

  // From the frame after it sets off, a diving bird is where its route says.
  claim every route in @routes {
    if route.is_flown_in(@roost.frame) {
      route.bird_id < @birds.size
        and identical(@birds[route.bird_id].position, route.position(@roost.frame))
    }
  }

pub spec fn Flight.is_over(self) -> Bool {
  every bird in @roost.birds { bird is :inside(_) }
}

// Plays a whole clip, and shows `watch` each frame. The clip ends on a whole second, after the sky
// has been empty for at least one.
pub fn play<E>(setup: Setup, watch: fn(Flight) fails E) -> Flight {
  claim if succeeds {
    result.setup == setup and result.is_over() and result.roost.inside() == setup.flock_size
  }

  claim if succeeds { (result.roost.frame + 1) % frames_per_second == 0 }

  // This rests on the check below. That the check always passes is only tested.
  claim if succeeds and setup.length is some(length) {
    result.roost.frame + 1 == 25 * length.seconds
  }

  // With a length, no more than two birds go in during any frame.
  claim if succeeds and setup.length is not none {
    every frame: Int {
      result.roost.birds.count(bird => bird == :inside(frame)) <= 2
    }
  }

  // The clip goes on for at least a second after the last dive.
  claim if succeeds {
    every route in result.routes { route.at_rim + frames_per_second <= result.roost.frame }
  }

  var flight = Flight(setup), empty_frames = 0
  loop {
    invariant empty_frames >= 0
    invariant if empty_frames > 0 {
      every bird in flight.roost.birds {
        bird is :inside(since) and since + empty_frames <= flight.roost.frame
      }
    }

    watch(flight)
    if flight.roost.in_air() == 0 { empty_frames += 1 }

    shown = flight.roost.frame + 1
    may_end = shown % frames_per_second == 0 and empty_frames > frames_per_second
    if setup.length is some(length) {
      if shown == length.frames() {
        if not may_end { panic("a timetable gets the whole flock in on time") }
        return flight
      }
    } else if may_end {
      return flight
    }

    flight.advance()
  }
}

fn Flight.new(setup: Setup) -> Flight {
  claim result.setup == setup

  (flock_size, difficulty) = (setup.flock_size, setup.difficulty)
  var rng = random.new(setup.seed)
  birds = List.filled_by(flock_size, _ => Bird.arriving(flock_size, edit rng))
  (in_order, roost) = match setup.length {
    some(length) => (
      timetable.write(flock_size, difficulty, length, edit rng),
      Roost(flock_size, difficulty, volley_limit: timetable.largest_volley),
    )
    none => (script.write(flock_size, difficulty, edit rng), Roost(flock_size, difficulty))
  }

  cues = in_order.reversed()
  Flight { setup, roost, routes: [], birds, latest_route: Map(), cues, waited: 0, rng }
}

// Returns the birds to draw in this frame.
pub fn Flight.birds_in_air(self) -> List<Bird> {
  claim result.size + @roost.inside() == @setup.flock_size
  claim identical(
    result,
    range_list(0, @birds.size)
      .filter(id => @roost.birds[id] is not :inside(_))
      .map(id => @birds[id]),
  )

  var birds = List<Bird>()
  for id, activity in @roost.birds {
    invariant birds.size == @roost.birds[..id].count(each => each is not :inside(_))

    if activity is not :inside(_) { birds.push(@birds[id]) }
  }

  birds
}

fn Flight.advance(edit self) {
  claim @setup == old @setup and @roost.frame == old @roost.frame + 1
  claim if (old self).is_over() { @roost.birds == old @roost.birds }

  @fly_one_frame()
  @waited += 1

  // A cue that can't be played yet holds up the rest, and is tried again in the next frame.
  while @cues.last() is some(cue) and @waited >= cue.wait_frames and @release(cue.move) {
    _ = @cues.pop()
    @waited = 0
  }
}

// Moves the birds and the Roost's record on together, so that the two always agree.
fn Flight.fly_one_frame(edit self) {
  frame = @roost.frame + 1
  var circling = List<Int>()
  for id, activity in @roost.birds {
    match activity {
      :circling => circling.push(id)
      :entering(_) | :feinting(_) => {
        route = @latest_route.get(id) else panic("a diving bird has a route")
        @birds[id] = @routes[route].carry(@birds[id], frame)
      }
      :inside(_) => {}
    }
  }

  for index, bird in flocking.fly(circling.map(id => @birds[id]), frame) {
    @birds[circling[index]] = bird
  }

  @roost.advance()
}

// Sends a bird on this move. Returns false if none is circling, or the Roost has no room for
// another entry.
fn Flight.release(edit self, move: Move) -> Bool {
  id = @best_placed() else return false
  if not @roost.release(id, move) { return false }

  @latest_route[id] = @routes.size
  @routes.push(Route(move, id, @birds[id], @roost.frame, @setup.chimney, edit @rng))
  true
}

// Returns the circling bird that's best placed to dive.
fn Flight.best_placed(self) -> Size? {
  var best: Size? = none, least_error = F32.infinity()
  for id, activity in @roost.birds {
    if activity is not :circling { continue }
    error = (@birds[id].position.length() - best_diving_distance).abs()
    if error < least_error {
      best = id
      least_error = error
    }
  }

  best
}
