// The roost command: reads the trainer's options, and saves a clip or prints its answer sheet.
import cli
import io
import ./camera
import ./chimney { Chimney }
import ./clip_folder
import ./difficulty { Difficulty }
import ./flight { Setup }
import ./picture { Resolution }
import ./roost { FlockSize }
import ./sheet
import ./timing { frames_per_second }

// Makes a practice clip of swifts going to roost in a chimney, with its answer sheet.
data Options {
  birds: FlockSize,  // how many swifts are in the flock
  chimney: Chimney = :school,  // where they roost
  difficulty: Difficulty = :medium,  // how hard they are to count
  seed: Int = 1,  // another number gives another clip
  out: cli.File?,  // a new folder for the clip. Without it, only the answer sheet is printed
  size: Resolution = :small,  // 160, 640, 960, 1280 or 1920 pixels wide
}

Options is cli.Cli {
  chimney as "--chimney", difficulty as "--difficulty", out as "-o --out FOLDER", size as "--size"
}

spec fn is_asked_for(setup: Setup, options: Options) -> Bool {
  setup.flock_size == options.birds
    and setup.chimney == options.chimney
    and setup.difficulty == options.difficulty
    and setup.seed == options.seed
}

fn run(options: Options) {
  // The clip that's flown and filmed is the one that the trainer asked for.
  claim before flight.play(flown, _) { is_asked_for(flown, options) }
  claim before camera.Camera.new(filmed, size) {
    is_asked_for(filmed, options) and size == options.size
  }

  setup = Setup {
    flock_size: options.birds,
    chimney: options.chimney,
    difficulty: options.difficulty,
    seed: options.seed,
  }

  if options.out is some(folder) {
    // This leaves out the count, since volunteers may be watching.
    frames = clip_folder.save(folder.path(), setup, options.size)
    Console.print(
      "Saved {frames} frames, to play at {frames_per_second} a second, and the answers."
    )
  } else {
    io.with_stdout(add => add(sheet.text(flight.play(setup, _ => {}))))
  }
}

fn main() -> u8 {
  // Nothing is flown or saved for a flock that's too large. FlockSize's range sees to that, and
  // this stops it from being widened by mistake.
  claim before run(accepted) { accepted.birds <= 10_000 }

  options = cli.read<Options>("roost") catch e { return cli.report(e) }
  run(options) catch e { return io.report(1, "roost: {e}") }

  0
}
