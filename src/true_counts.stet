// What really happened in each second of a clip, and which seconds were the hardest to count.
import ./flight { Flight, dives_in_second }
import ./roost { Activity, Move, Roost }
import ./route { Route }
import ./timing { frames_per_second }

const most_moments = 5

// Entries this many frames apart, or fewer, tend to be seen as one bird.
const bunched_frames = 1

// The count for one second. `inside` and `in_air` are as of its last frame.
pub data Count { entries: Size, inside: Size, in_air: Size }

// What could mislead a counter in one second. `bunched` is how many entries came close to another.
pub data Distractions { false_dives: Size, passes: Size, bunched: Size }

pub data Second { number: Int, count: Count, distractions: Distractions }

// Returns every second of a clip that has been played.
pub fn seconds(flight: Flight) -> List<Second> {
  proved require flight.is_over()
  claim result.map(second => second.count) == counts(flight.roost)
  claim result.size == flight.roost.frame / frames_per_second + 1

  // Each dive is listed as what it was, in the second in which it reached the rim.
  claim every number, second in result {
    second.number == number and lists_dives(second, flight.routes)
  }

  var all = List<Second>()
  for number, count in counts(flight.roost) {
    invariant all.size == number
    invariant every at, second in all { second.number == at and lists_dives(second, flight.routes) }

    spec start = number * frames_per_second
    prove count.entries == flight.roost.birds.count(bird => roost.enters_in_second(bird, start))
    prove count.entries == dives_in_second(flight.routes, :entry, start)
    all.push(Second { number, count, distractions: distractions_in(flight.routes, number) })
  }

  all
}

spec fn lists_dives(second: Second, routes: [Route]) -> Bool {
  start = second.number * frames_per_second
  second.count.entries == dives_in_second(routes, :entry, start)
    and second.distractions.false_dives == dives_in_second(routes, :false_dive, start)
    and second.distractions.passes == dives_in_second(routes, :pass_behind, start)
}

// How many birds were inside when this second began.
spec fn inside_before(birds: [Activity], second: Int) -> Int {
  birds.count(bird => bird is :inside(frame) and frame < second * frames_per_second)
}

spec fn is_true_count(count: Count, record: Roost, second: Int) -> Bool {
  count.inside == inside_before(record.birds, second + 1)
    and count.entries == count.inside - inside_before(record.birds, second)
    and count.entries <= record.difficulty.entry_limit
    and count.inside + count.in_air == record.flock_size
}

fn counts(record: Roost) -> List<Count> {
  claim result.size == record.frame / frames_per_second + 1
  claim every second, count in result { is_true_count(count, record, second) }
  claim result.sum(count => count.entries) == record.inside()

  var all = List<Count>()
  for second in 0..record.frame / frames_per_second + 1 {
    invariant all.sum(count => count.entries) == inside_before(record.birds, second)

    all.push(count_in(record, second))
  }

  all
}

fn count_in(record: Roost, second: Size) -> Count {
  claim is_true_count(result, record, second)

  start = second * frames_per_second
  end = start + frames_per_second
  prove record.birds.count(bird => roost.enters_in_second(bird, start))
    <= record.difficulty.entry_limit
  Count {
    entries: record.birds.count(bird => bird is :inside(frame) and start <= frame < end),
    inside: record.birds.count(bird => bird is :inside(frame) and frame < end),
    in_air: record.birds.count(bird => not (bird is :inside(frame) and frame < end)),
  }
}

spec fn is_in_order(routes: [Route]) -> Bool {
  every later, route in routes {
    every earlier in 0..later { routes[earlier].at_rim <= route.at_rim }
  }
}

// Returns the dives that reach the rim during this second.
pub fn routes_in(routes: [Route], second: Int) -> [Route] {
  proved require is_in_order(routes)

  routes_between(routes, second * frames_per_second, (second + 1) * frames_per_second)
}

fn routes_between(routes: [Route], start: Int, end: Int) -> [Route] {
  proved require is_in_order(routes)
  claim every route in result { start <= route.at_rim < end }
  claim every move: Move {
    result.count(route => route.move == move)
      == routes.count(route => route.move == move and start <= route.at_rim < end)
  }

  later = routes[routes.partition_point(route => route.at_rim < start)..]
  later[..later.partition_point(route => route.at_rim < end)]
}

fn distractions_in(routes: [Route], second: Int) -> Distractions {
  proved require is_in_order(routes)
  claim result.false_dives == dives_in_second(routes, :false_dive, second * frames_per_second)
  claim result.passes == dives_in_second(routes, :pass_behind, second * frames_per_second)

  dives = routes_in(routes, second)
  Distractions {
    false_dives: dives.count(route => route.move is :false_dive),
    passes: dives.count(route => route.move is :pass_behind),
    bunched: dives.count(
      route => route.move is :entry and entries_around(routes, route.at_rim) > 1
    ),
  }
}

fn entries_around(routes: [Route], frame: Int) -> Size {
  proved require is_in_order(routes)

  nearby = routes_between(routes, frame - bunched_frames, frame + bunched_frames + 1)
  nearby.count(route => route.move is :entry)
}

// How many birds reached the rim. A counter who took them all for entries would say this.
pub fn Second.apparent_entries(self) -> Int {
  @count.entries + @distractions.false_dives + @distractions.passes
}

spec fn Second.is_misleading(self) -> Bool {
  @distractions.passes > 0 or @distractions.false_dives > 0 or @distractions.bunched > 0
}

// The score as NOTES.md gives it.
spec fn Second.score(self) -> Int {
  if not @is_misleading() { return 0 }
  4 * @distractions.passes + 3 * @distractions.false_dives + @count.entries + @distractions.bunched
}

// How hard the second is to count. A pass weighs most, since that bird does vanish for a moment.
// Entries that come one at a time only matter when there's something to tell them from.
pub fn Second.confusion(self) -> Int {
  claim result == @score()

  misleading = 4 * @distractions.passes + 3 * @distractions.false_dives + @distractions.bunched
  if misleading == 0 { 0 } else { misleading + @count.entries }
}

// Returns the seconds that are hardest to count, the worst first. Of two that tie, the earlier
// wins.
pub fn confusing_moments(all: [Second]) -> List<Second> {
  claim result.size == min(all.count(second => second.is_misleading()), 5)
  claim every moment in result { all.has(moment) and moment.is_misleading() }
  claim every rank in 1..result.size { result[rank - 1].score() >= result[rank].score() }

  // No second is listed twice.
  claim every moment in result { result.count_of(moment) <= all.count_of(moment) }

  // No second is left out that was worse than one that's listed.
  claim every second in all {
    result.has(second) or every moment in result { second.score() <= moment.score() }
  }

  var moments = all.filter(second => second.confusion() > 0)
  moments.sort_by(second => -second.confusion())
  moments.truncate(most_moments)
  moments
}
