// The true count: what each bird is doing, and when it went in. The pictures and the answer sheet
// both follow this record, and only this module can change it.
import ./difficulty { Difficulty }
import ./timing { approach_frames, frames_per_second, recovery_frames }

// The limit stops a mistyped size from running for hours and filling the disk.
pub type FlockSize = Int where 1 <= it <= 10_000

// The three ways that a bird can head for the chimney. The last two are called feints.
pub type Move = entry | false_dive | pass_behind

// Each number is a frame.
pub type Activity = circling | feinting(until: Int) | entering(at: Int) | inside(since: Int)

// Whether the bird went in, or is on its way to go in, during the second that begins at `start`.
pub spec fn enters_in_second(bird: Activity, start: Int) -> Bool {
  bird is :entering(frame) | :inside(frame) and start <= frame < start + frames_per_second
}

fn Activity.enters_at(self, frame: Int) -> Bool {
  self is :entering(at) | :inside(at) and at == frame
}

// Returns what the bird is doing once the clip has reached this frame.
fn Activity.at_frame(self, frame: Int) -> Activity {
  match self {
    :entering(at) if at == frame => :inside(at)
    :feinting(until) if until == frame => :circling
    else => self
  }
}

pub type Roost {
  pub readonly flock_size: FlockSize,
  pub readonly difficulty: Difficulty,
  pub readonly volley_limit: Size?,  // The most birds that may go in during one frame.
  pub readonly frame: Int,
  pub readonly birds: List<Activity>,
}
  claim @birds.size == @flock_size and @frame >= 0

  // No bird goes in early or late, and no feint outlasts its time.
  claim every bird in @birds {
    match bird {
      :entering(at) => @frame < at <= @frame + approach_frames
      :inside(since) => 0 <= since <= @frame
      :feinting(until) => @frame < until
      :circling => true
    }
  }

  // The limit holds for a second that starts at any frame.
  claim every start: Int {
    @birds.count(bird => enters_in_second(bird, start)) <= @difficulty.entry_limit
  }

  claim if @volley_limit is some(limit) {
    every frame: Int { @birds.count(bird => bird.enters_at(frame)) <= limit }
  }

  // A bird gets inside only from a real entry, and then it stays there.
  claim every method {
    @flock_size == old @flock_size
      and @difficulty == old @difficulty
      and @volley_limit == old @volley_limit
      and every id, was in old @birds {
        match was {
          :circling | :feinting(_) => @birds[id] is not :inside(_)
          :entering(at) => @birds[id] == was or @birds[id] == :inside(at)
          :inside(_) => @birds[id] == was
        }
      }
  }

pub fn Roost.new(
  flock_size: FlockSize,
  difficulty: Difficulty,
  volley_limit: Size? = none,
) -> Roost {
  claim result.flock_size == flock_size and result.difficulty == difficulty
  claim result.volley_limit == volley_limit
  claim result.birds.all(bird => bird is :circling)

  birds = List.filled(flock_size, Activity.circling)
  Roost { flock_size, difficulty, volley_limit, frame: 0, birds }
}

pub fn Roost.inside(self) -> Size { @birds.count(bird => bird is :inside(_)) }

pub fn Roost.in_air(self) -> Size {
  claim result + @inside() == @flock_size

  @birds.count(bird => bird is not :inside(_))
}

// Returns whether one more bird may set off now to go in.
fn Roost.has_room(self) -> Bool {
  arrival = @frame + approach_frames
  @has_room_in_second(arrival) and @has_room_in_frame(arrival)
}

// The second is the one that ends with this frame.
fn Roost.has_room_in_second(self, arrival: Int) -> Bool {
  too_old = arrival - frames_per_second
  recent = @birds.count(bird => bird is :entering(frame) | :inside(frame) and frame > too_old)
  recent < @difficulty.entry_limit
}

fn Roost.has_room_in_frame(self, arrival: Int) -> Bool {
  limit = @volley_limit else return true
  @birds.count(bird => bird.enters_at(arrival)) < limit
}

// Sends a circling bird toward the chimney. Returns false, and changes nothing, for an entry that
// would go over the limit for a second or for a frame.
pub fn Roost.release(edit self, id: Size, move: Move) -> Bool {
  require id < @birds.size and @birds[id] is :circling
  claim result == (move is not :entry or (old self).has_room())
  claim if not result { @birds == old @birds }
  claim if result { (@birds[id] is :entering(_)) == (move is :entry) }
  claim if move is not :entry { @birds[id] is :feinting(_) }
  claim every other, was in old @birds { other == id or @birds[other] == was }

  arrival = @frame + approach_frames
  match move {
    :entry if @has_room() => @birds[id] = :entering(arrival)
    :entry => return false
    :false_dive | :pass_behind => @birds[id] = :feinting(arrival + recovery_frames)
  }

  true
}

// Moves on to the next frame.
pub fn Roost.advance(edit self) {
  claim @frame == old @frame + 1

  // A feint can only end with the bird back in the funnel.
  claim every id, was in old @birds {
    if was is :feinting(_) { @birds[id] == was or @birds[id] is :circling }
  }

  frame = @frame + 1
  @birds = @birds.map(bird => bird.at_frame(frame))
  @frame = frame
}
