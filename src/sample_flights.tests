// Whole flights, for the tests of what's made from them.
import ./chimney { Chimney }
import ./difficulty { Difficulty }
import ./flight { Flight, Setup }
import ./length { Length }
import ./roost { FlockSize }

// Plays a clip to its end, without looking at any frame.
pub fn flown(
  flock_size: FlockSize,
  chimney: Chimney,
  difficulty: Difficulty,
  seed: Int = 1,
  length: Length? = none,
) -> Flight {
  flight.play(Setup { flock_size, chimney, difficulty, seed, length }, _ => {})
}
