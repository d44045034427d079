// The roost command: reads the trainer's options, and prints the answer sheet.
import cli
import io
import ./chimney { Chimney }
import ./difficulty { Difficulty }
import ./flight { Setup }
import ./roost { FlockSize }
import ./sheet

// Makes a practice clip of swifts going to roost in a chimney, with its answer sheet.
data Options {
  birds: FlockSize,                  // how many swifts are in the flock
  chimney: Chimney = :school,        // where they roost
  difficulty: Difficulty = :medium,  // how hard they are to count
  seed: Int = 1,                     // another number gives another clip
}

Options is cli.Cli { chimney as "--chimney", difficulty as "--difficulty" }

fn main() -> u8 {
  options = cli.read<Options>("roost") catch e { return cli.report(e) }
  Options { birds, chimney, difficulty, seed } = options
  played = flight.play(Setup { flock_size: birds, chimney, difficulty, seed }, _ => {})
  io.with_stdout(add => add(sheet.text(played))) catch e { return io.report(1, "roost: {e}") }

  0
}
