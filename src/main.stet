// The roost command: reads the trainer's options, and saves a clip, prints its answer sheet or
// scores the volunteers' counts.
import cli
import io
import ./camera
import ./chimney { Chimney }
import ./clip_folder
import ./difficulty { Difficulty }
import ./flight { Setup }
import ./length { Length }
import ./picture { Resolution }
import ./roost { FlockSize }
import ./score_files
import ./sheet_writer
import ./timetable
import ./timing { clock, frames_per_second }

// Makes a practice clip of swifts going to roost in a chimney, with its answer sheet.
// With --length, the bursts and lulls fill just that time, so that it doesn't give the count away.
// A length is refused if the flock can't go in by then, within the difficulty's entry limit.
// With --counts and --answers, and no other option, it prints how far off the volunteers were.
// The counts are CSV, with a heading such as "name,0:15,0:30,end" and rows such as "Ann,88,,204".
// Each reading is a volunteer's running total at that time, and any but the last may be blank.
data Options {
  birds: FlockSize?,  // needed for a clip: how many swifts are in the flock
  chimney: Chimney?,  // where they roost, school by default
  difficulty: Difficulty?,  // how hard they are to count, medium by default
  seed: Int?,  // another number gives another clip, 1 by default
  length: Length?,  // how long the clip lasts, from 0:20 to 99:59, or else as long as it takes
  out: cli.File?,  // a new folder for the clip. Without it, only the answer sheet is printed
  size: Resolution?,  // 160, 640, 960, 1280 or 1920 pixels wide, small by default
  counts: cli.File?,  // the volunteers' counts to score, as CSV
  answers: cli.File?,  // the answer sheet to score them against, such as clip/answers.txt
}
  where (counts is none) == (answers is none), "--counts and --answers have to be given together",
    counts is not none or birds is not none, "--birds is needed",
    counts is none
      or (birds is none
        and chimney is none
        and difficulty is none
        and seed is none
        and length is none
        and out is none
        and size is none), "--counts and --answers can't be given with a clip's options"

Options is cli.Cli {
  chimney as "--chimney",
  difficulty as "--difficulty",
  length as "--length M:SS",
  out as "-o --out FOLDER",
  size as "--size"
}

spec fn is_asked_for(setup: Setup, options: Options) -> Bool {
  options.birds == setup.flock_size
    and setup.chimney == (options.chimney else :school)
    and setup.difficulty == (options.difficulty else :medium)
    and setup.seed == (options.seed else 1)
    and setup.length == options.length
}

// No bird reaches the rim in a clip's first six seconds, and none goes in during its last.
spec fn has_time(setup: Setup) -> Bool {
  if setup.length is some(length) {
    setup.flock_size <= setup.difficulty.entry_limit * (length.seconds - 7)
  }
}

// Refuses a length that the flock could only keep to by breaking the entry limit.
fn check_length(setup: Setup) {
  claim succeeds == has_time(setup)

  (birds, level) = (setup.flock_size, setup.difficulty)
  needed = timetable.shortest(birds, level)
  if setup.length is some(length) and length.seconds < needed {
    why: LogLine = "only {level.entry_limit} may go in each second"
    fail cli.invalid(
      "roost",
      "--length must be at least {clock(needed)} for {birds} birds at {level.name}, since {why}",
    )
  }
}

fn run(options: Options) {
  // The clip that's flown and filmed is the one that the trainer asked for.
  claim before flight.play(flown, _) { is_asked_for(flown, options) }
  claim before camera.Camera.new(filmed, size) {
    is_asked_for(filmed, options) and size == (options.size else :small)
  }

  // Nothing is flown or saved for a length that's too short for the flock.
  claim before flight.play(flown, _) { has_time(flown) }
  claim before clip_folder.save(_, saved, _) { has_time(saved) }

  // Scoring flies and saves nothing.
  claim if options.counts is not none { flight.play never called and clip_folder.save never called }

  if options.counts is some(counts) and options.answers is some(answers) {
    scores = score_files.report(counts.path(), answers.path())
    io.with_stdout(add => add(scores))
    return
  }

  // The defaults are here and not in Options, so that scoring can tell which options were given.
  setup = Setup {
    flock_size: options.birds else panic("Options needs --birds for a clip"),
    chimney: options.chimney else :school,
    difficulty: options.difficulty else :medium,
    seed: options.seed else 1,
    length: options.length,
  }

  check_length(setup)
  if options.out is some(folder) {
    // This leaves out the count, since volunteers may be watching.
    frames = clip_folder.save(folder.path(), setup, options.size else :small)
    Console.print(
      "Saved {frames} frames, to play at {frames_per_second} a second, and the answers."
    )
  } else {
    io.with_stdout(add => add(sheet_writer.text(flight.play(setup, _ => {}))))
  }
}

fn main() -> u8 {
  // Nothing is flown or saved for a flock that's too large. FlockSize's range sees to that, and
  // this stops it from being widened by mistake.
  claim before run(accepted) {
    if accepted.birds is some(birds) { birds <= 10_000 }
  }

  options = cli.read<Options>("roost") catch e { return cli.report(e) }
  run(options) catch e {
    return if e is cli.Error(refusal) { cli.report(refusal) } else { io.report(1, "roost: {e}") }
  }

  0
}
