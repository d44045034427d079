// These tests run the real main on a simulated machine.
import codec
import file_details
import sha256
import sim
import tasks
import server/scenarios {
  CommandResult, main_host, power_loss, read_file, read_file_bytes, run_command, start_command,
  write_file,
}
import ./camera { Camera, Shot }
import ./poster
import ./sample_sheets { nearly_full, one_bird, thirty_birds, twelve_birds }

fn with_tool(scene: fn()) { scenarios.run(main, autostart: false, scene) }

// Returns the numbers in each row of a sheet's table, after the time.
fn table_rows(printed: Str) -> List<List<Int>> {
  (_, some(rows)) = printed.cut_text("In air\n") else panic("the sheet has a table")
  rows.lines().map(line => line.words().filter_map(word => word.to_int()))
}

test "the printed sheet accounts for every bird, within the limit" with scenarios {
  (difficulty, limit) = each(("easy", 3), ("medium", 8), ("hard", 15), ("expert", 25))
  with_tool(() => {
    run = run_command("--birds 90 --chimney mill --difficulty {difficulty}")
    expect run.exit_code == 0 and run.stdout.contains("True count: 90 swifts in ")
    var total = 0
    for row in table_rows(run.stdout) {
      [entries, _, _, inside, in_air] = row else panic("a row has five numbers")
      total += entries
      expect entries <= limit and inside == total and inside + in_air == 90
    }

    expect total == 90
    expect run.stdout.lines().count(line => line.contains(" reached the rim, ")) == 5
  })
}

test "the same options give the same sheet, and another seed gives another" with scenarios {
  with_tool(() => {
    first = run_command("--birds 20 --seed 5").stdout
    expect run_command(first.lines()[1]).stdout == first
    expect table_rows(run_command("--birds 20 --seed 6").stdout) != table_rows(first)
  })
}

test "an easy clip has README.md's 10 false dives and 6 passes for each 100 entries"
    with scenarios {
  with_tool(() => {
    totals = run_command("--birds 200 --difficulty easy").stdout.lines()[4]
    expect totals.cut_text("Not counted: ").1 == "20 false dives and 12 passes behind."
  })
}

test "bad options are refused" with scenarios {
  arguments =
    each("", "--birds 0", "--birds -4", "--birds 5 --chimney x", "--birds 5 --difficulty x")
  with_tool(() => {
    run = run_command(arguments)
    expect run.exit_code == 2 and run.stdout == "" and run.stderr.starts_with("roost: ")
  })
}

test "a flock of more than 10,000 is refused with the range, and nothing is made" with scenarios {
  arguments = each(
    "--birds 10001",
    "--birds 100000000000 --difficulty easy",
    "--birds 20000 --size tiny --out clip",
    "--birds {Int.max_value()} --out clip",
  )
  with_tool(() => {
    names = io.list_names(".")
    expect run_command(arguments)
      == CommandResult { exit_code: 2, stderr: "roost: --birds must be 1 to 10000 (see --help)\n" }
    expect io.list_names(".") == names
  })
}

// The folder is in use, so that the run stops before its long flight.
test "a flock of 10,000 is accepted, and the help gives that limit" with scenarios {
  with_tool(() => {
    write_file("clip/notes.txt", "mine\n")
    run = run_command("--birds 10000 --out clip")
    expect run.exit_code == 1 and run.stdout == "" and run.stderr.contains("empty")
    expect run_command("--help").stdout.contains("in the flock (1 to 10000)")
  })
}

// This test and the next keep a trainer's old options giving the clip that they always did.
test "a known sheet is printed byte for byte" with scenarios {
  (options, expected) = each(
    ("--birds 12 --difficulty expert", twelve_birds),
    ("--birds 1 --length 0:20", one_bird),
    ("--birds 300 --chimney mill --difficulty expert --seed -5 --length 0:20", nearly_full),
    ("--birds 30 --chimney house --difficulty easy --seed 9 --length 0:40", thirty_birds),
  )
  with_tool(() => {
    expect run_command(options) == CommandResult { stdout: expected }
  })
}

test "a known clip's frames and answers.txt are saved byte for byte" with scenarios {
  with_tool(() => {
    expect run_command("--birds 3 --difficulty easy --seed 2 --size tiny --out clip")
      == CommandResult { stdout: "Saved 350 frames, to play at 25 a second, and the answers.\n" }

    var hash = sha256.Sha256.new()
    for name in io.list_names("clip/frames") { hash.add(io.read("clip/frames/{name}")) }
    hash.add(io.read("clip/answers.txt"))
    expect codec.hex(hash.digest())
      == "f3f9146f2f5b579dfcc9fa106c22b88ac740e7609b93a1f4d653611f6afbb756"
  })
}

const tiny_clip = "--birds 1 --size tiny --out clip"
const tiny_setup = Setup { flock_size: 1, chimney: :school, difficulty: :medium, seed: 1 }

fn frame_file(frame: Int) -> List<u8>? { read_file_bytes("clip/frames/{frame.zero_pad(6)}.ppm") }

// Returns whether the folder has exactly the frames that its answer sheet describes.
fn is_whole_clip() -> Bool {
  printed = read_file("clip/answers.txt") else return false
  frames = 25 * table_rows(printed).size
  frame_file(frames) is none
    and List
      .filled_by(frames, frame => frame_file(frame)?.size)
      .all(size => size == 14 + 160 * 90 * 3)
}

// Checks that the folder has this clip's frames, byte for byte, and returns the clip.
fn expect_frames_of(setup: Setup) -> flight.Flight {
  lens = Camera(setup, :tiny)
  var frame = 0
  played = flight.play(setup, now => {
    expect frame_file(frame) == lens.draw(Shot { frame, birds: now.birds_in_air() }).ppm()
    frame += 1
  })

  expect frame_file(frame) is none
  played
}

test "a saved clip has 25 frames for each second of the sheet that would be printed"
    with scenarios {
  with_tool(() => {
    printed = run_command("--birds 1").stdout
    frames = 25 * table_rows(printed).size
    expect run_command(tiny_clip) == CommandResult {
      stdout: "Saved {frames} frames, to play at 25 a second, and the answers.\n",
    }

    expect read_file("clip/answers.txt") == printed
    expect read_file("clip/answers.svg") is some(svg) and svg.contains("True count: 1 swift in ")
    expect is_whole_clip()
  })
}

test "a folder that holds anything is left alone" with scenarios {
  with_tool(() => {
    write_file("clip/answers.txt", "earlier")
    run = run_command(tiny_clip)
    expect run.exit_code == 1 and run.stderr.contains("empty")
    expect read_file("clip/answers.txt") == "earlier" and frame_file(0) is none
  })
}

test "a clip with a length isn't announced if its folder is in use" with scenarios {
  with_tool(() => {
    write_file("clip/notes.txt", "mine\n")
    expect run_command("--birds 2 --length 0:20 --size tiny -o clip")
      == CommandResult { exit_code: 1, stderr: "roost: \"clip\": the folder isn't empty\n" }
  })
}

test "a disk that fills up leaves no answer sheet" with scenarios {
  with_tool(() => {
    main_host().edit_disk(disk => { disk.free_bytes = 1_000_000 })
    expect run_command(tiny_clip).exit_code == 1
    expect frame_file(0) is not none and read_file("clip/answers.txt") is none
    expect read_file("clip/answers.svg") is none
  })
}

test "of two runs into one folder at once, one makes its clip and the other is refused"
    with scenarios {
  with_tool(() => {
    first = start_command(tiny_clip)
    second = start_command("{tiny_clip} --difficulty expert")
    codes = [first.wait_for_exit(1h), second.wait_for_exit(1h)]
    expect codes == [0, 1] or codes == [1, 0]
    expect is_whole_clip()

    made = if codes[0] == 0 { tiny_setup } else { Setup { ..tiny_setup, difficulty: :expert } }
    expect read_file("clip/answers.txt") == sheet_writer.text(expect_frames_of(made))
  })
}

test "every saved file is of the clip that was asked for" with scenarios {
  set_time_limit(120s)
  (options, setup) = each(
    ("--birds 5", Setup { flock_size: 5, chimney: :school, difficulty: :medium, seed: 1 }),
    (
      "--birds 7 --chimney house --difficulty easy --seed -3",
      Setup { flock_size: 7, chimney: :house, difficulty: :easy, seed: -3 },
    ),
    (
      "--birds 200 --chimney mill --difficulty expert --seed 8",
      Setup { flock_size: 200, chimney: :mill, difficulty: :expert, seed: 8 },
    ),
  )
  with_tool(() => {
    expect run_command("{options} --size tiny --out clip").exit_code == 0

    played = expect_frames_of(setup)
    expect read_file("clip/answers.txt") == sheet_writer.text(played)
    expect read_file("clip/answers.svg") == poster.svg(played)
  })
}

test "the sheet repeats the options that it was made with" with scenarios {
  chimney = each("house", "school", "mill")
  (difficulty, seed) =
    each(("easy", 0), ("medium", -1), ("hard", Int.max_value()), ("expert", Int.min_value()))
  options = "--birds 2 --chimney {chimney} --difficulty {difficulty} --seed {seed}"
  with_tool(() => { expect run_command(options).stdout.lines()[1] == options })
}

test "whatever fails, answers are only ever left beside all of their frames" with scenarios {
  set_time_limit(120s)
  with_tool(() => {
    run = simulate(() => run_command(tiny_clip))
    power_loss()

    has_answers =
      read_file("clip/answers.txt") is not none or read_file("clip/answers.svg") is not none
    if run.exit_code == 0 {
      expect is_whole_clip() and read_file("clip/answers.svg") is not none
    }

    if has_answers { _ = expect_frames_of(tiny_setup) }
  })
}

const other_clip = "--birds 2 --size tiny --out other"

test "a run whose folder is replaced leaves the new folder's clip alone" with scenarios {
  with_tool(() => {
    expect run_command(other_clip).exit_code == 0
    answers = read_file("other/answers.txt")
    _ = sim.pause_at_file_operation(
      each(500..506),
      1m,
      () => run_command(tiny_clip),
      _ => {
        io.remove_tree("clip")
        io.rename("other", "clip")
      },
    )

    expect read_file("clip/answers.txt") == answers
    _ = expect_frames_of(Setup { ..tiny_setup, flock_size: 2 })
  })
}

// What a trainer might do while a run is saving into `clip`. A finished clip is in `other`.
type Meddling = remove | rename | replace | empty | replace_frames | swap_frames | remove_a_frame

fn Meddling.apply(self) {
  match self {
    :remove => io.remove_tree("clip")
    :rename => io.rename("clip", "moved")
    :replace => {
      io.rename("clip", "moved")
      io.rename("other", "clip")
    }
    :empty => for name in io.list_names("clip") { io.remove_tree("clip/{name}") }
    :replace_frames => {
      io.remove_tree("clip/frames")
      io.rename("other/frames", "clip/frames")
      io.remove_tree("other")
    }
    :swap_frames => {
      io.rename("clip/frames", "moved")
      io.rename("other/frames", "clip/frames")
      io.remove_tree("other")
    }
    :remove_a_frame => io.remove("clip/frames/000000.ppm")
  }
}

// Returns each file in and below a folder, with its contents.
fn clip_files(name: Str) -> List<(Text, List<u8>)> {
  folder = io.Folder.open_to_read("./{name}")
  files = folder.walk("", _ => true).filter(entry => entry.stat.kind is :file)
  files.map(file => (file.name, folder.read(file.name)))
}

// The file operations at which a tiny clip has saved its first frame, and not yet its last.
type MidClip = Int where 200 <= it <= 2500

test "whatever is done to the folder during a run, any answers are beside their own frames" (
  meddling: Meddling,
  operation: MidClip,
) with scenarios {
  set_time_limit(120s)
  with_tool(() => {
    expect run_command(tiny_clip).exit_code == 0 and run_command(other_clip).exit_code == 0
    (ours, theirs) = (clip_files("clip"), clip_files("other"))
    io.remove_tree("clip")

    (run, meddled) = sim.pause_at_file_operation(
      operation,
      1m,
      () => run_command(tiny_clip),
      _ => {
        expect frame_file(0) is not none and frame_file(324) is none
        meddling.apply()
      },
    )

    expect meddled is not none
    var whole = List<List<(Text, List<u8>)>>()
    for name in io.list_names(".") {
      files = clip_files(name)
      if files.any(file => file.0.starts_with("answers")) { whole.push(files) }
    }

    expect whole.all(files => files == ours or files == theirs)
    expect whole.has(theirs) == (meddling is not :replace_frames | :swap_frames)
    expect run.exit_code == if whole.has(ours) { 0 } else { 1 }
  })
}

test "a run that loses an early, a middle or its last frame names it, and saves no answers"
    with scenarios {
  set_time_limit(120s)

  // By the last of these file operations, every frame is saved, and none is checked yet.
  (frame, operation) = each((1, 200), (200, 2500), (324, 3290))
  path = "clip/frames/{frame.zero_pad(6)}.ppm"
  with_tool(() => {
    (run, _) = sim.pause_at_file_operation(
      operation,
      1m,
      () => run_command(tiny_clip),
      _ => {
        expect frame_file(frame) is not none and (frame_file(324) is none) == (frame < 324)
        scenarios.remove_file(path)
      },
    )

    expect run
      == CommandResult { exit_code: 1, stderr: "roost: \"{path}\": no such file or folder\n" }
    expect io.list_names("clip") == ["frames"] and io.list_names("clip/frames").size == 324
  })
}

test "a run whose frames are emptied and overwritten names the earliest, and saves no answers"
    with scenarios {
  with_tool(() => {
    expect run_command(other_clip).exit_code == 0
    (run, _) = sim.pause_at_file_operation(
      1000,
      1m,
      () => run_command(tiny_clip),
      _ => {
        io.open_to_write("clip/frames/000050.ppm").resize(0)
        for name in io.list_names("other/frames").first_items(10) {
          io.open_to_write("clip/frames/{name}").write_at(0, io.read("other/frames/{name}"))
        }
      },
    )

    why = "it isn't a frame that this run saved, or it has changed"
    expect run
      == CommandResult { exit_code: 1, stderr: "roost: \"clip/frames/000000.ppm\": {why}\n" }
    expect io.list_names("clip") == ["frames"]
  })
}

// What another program might do to one frame.
type Damage = remove | empty | cut_short | add_to | overwrite | replace | link | make_folder

fn Damage.apply(self, frame: Int) {
  path: Path = "clip/frames/{frame.zero_pad(6)}.ppm"
  black = concat(["P6\n160 90\n255\n", List.filled(160 * 90 * 3, u8(0))])
  match self {
    :remove => io.remove(path)
    :empty => io.open_to_write(path).resize(0)
    :cut_short => io.open_to_write(path).resize(black.size - 1)
    :add_to => io.open_to_write(path).add("\n")
    :overwrite => io.open_to_write(path).write_at(0, black)
    :replace => io.save(path, black)
    :link => {
      io.rename(path, "moved.ppm")
      file_details.make_symlink("../../moved.ppm", path)
    }
    :make_folder => {
      io.remove(path)
      io.make_folders(path)
    }
  }
}

// Damages frames that a run has saved so far, each given by how far it is from the newest.
fn expect_damage_caught(operation: Int, damages: [(Damage, Int)]) {
  (run, damaged) = sim.pause_at_file_operation(
    operation,
    1m,
    () => run_command(tiny_clip),
    _ => {
      _ = tasks.sleep(1s)  // The disk's clock moves on.
      saved = List.filled_by(325, frame => frame).filter(frame => frame_file(frame) is not none)
      by_frame =
        Map.of(damages, ((damage, age)) => (saved[saved.size - 1 - age % saved.size], damage))
      for frame, damage in by_frame { damage.apply(frame) }
      by_frame.keys().min() else panic("some frame is damaged")
    },
  )

  earliest = damaged else panic("the run was paused")
  expect run.exit_code == 1 and run.stdout == ""
  expect run.stderr.starts_with("roost: \"clip/frames/{earliest.zero_pad(6)}.ppm\": ")
  expect io.list_names("clip") == ["frames"]
}

test "whatever is done to whichever frames, the earliest is named and no answers are saved" (
  operation: MidClip,
  first: (Damage, u8),
  others: List<(Damage, u8)>,
) with scenarios {
  set_time_limit(120s)
  damages = ([first] + others).map(((damage, age)) => (damage, Int(age)))
  with_tool(() => expect_damage_caught(operation, damages))
}

test "a frame that's changed as soon as it has its name is caught too" with scenarios {
  set_time_limit(120s)
  with_tool(() => expect_damage_caught(each(200..230), [(each(Damage.overwrite, :replace), 0)]))
}

test "no answers are saved beside the end of a longer clip" with scenarios {
  with_tool(() => {
    (run, _) = sim.pause_at_file_operation(
      200,
      1m,
      () => run_command(tiny_clip),
      _ => {
        for frame in 300..350 {
          write_file("clip/frames/{frame.zero_pad(6)}.ppm", "another's")
        }
      },
    )

    expect run.exit_code == 1 and run.stderr.starts_with("roost: \"clip/frames/000325.ppm\": ")
    expect io.list_names("clip") == ["frames"]
  })
}

const score = "--counts counts.csv --answers answers.txt"

test "counts are scored against a sheet without its frames, and no file is changed" with scenarios {
  set_time_limit(120s)
  expected = """
    Roost counting practice: scores
    --birds 200 --chimney school --difficulty hard --seed 1

    True count: 200 swifts in 0:41

    Group of 2: median 187.5, 12.5 under (6.3%). Within 10%: 1.
      0:00-0:15  median of 2: 79, true 79: exact
      0:15-0:30  median of 1: 80, true 94: 14 under
      0:30-0:41  median of 1: 21, true 27: 6 under

    1. Ann: counted 204, 4 over (2.0%)
      0:00-0:15  counted 88, true 79: 9 over
      0:15-0:41  counted 116, true 121: 5 under
      Worst: 0:00-0:15, with 23 false dives and 17 passes behind. See 0:10, 0:12.

    2. Bo: counted 171, 29 under (14.5%)
      0:00-0:15  counted 70, true 79: 9 under
      0:15-0:30  counted 80, true 94: 14 under
      0:30-0:41  counted 21, true 27: 6 under
      Worst: 0:15-0:30, with 33 false dives and 18 passes behind. See 0:23, 0:24, 0:25.
    """
  with_tool(() => {
    write_file("clip/counts.csv", "name,0:15,0:30,end\nBo,70,150,171\nAnn,88,,204\n")
    write_file("clip/answers.txt", run_command("--birds 200 --difficulty hard").stdout)
    (names, files) = (io.list_names("."), clip_files("clip"))
    expect run_command("--counts clip/counts.csv --answers clip/answers.txt")
      == CommandResult { stdout: "{expected}\n" }
    expect clip_files("clip") == files and io.list_names(".") == names
  })
}

test "a sheet with CRLF, readings with zeros and names that differ in case are scored"
    with scenarios {
  expected = """
    Roost counting practice: scores
    --birds 30 --chimney house --difficulty easy --seed 9 --length 0:40

    True count: 30 swifts in 0:40

    Group of 3: median 30, exact. Within 10%: 2.
      0:00-0:16  median of 3: 13, true 13: exact
      0:16-0:30  median of 2: 9.5, true 12: 2.5 under
      0:30-0:40  median of 2: 5.5, true 5: 0.5 over

    1. Ann: counted 30, exact
      0:00-0:16  counted 13, true 13: exact
      0:16-0:30  counted 12, true 12: exact
      0:30-0:40  counted 5, true 5: exact

    2. ann: counted 33, 3 over (10.0%)
      0:00-0:16  counted 15, true 13: 2 over
      0:16-0:40  counted 18, true 17: 1 over
      Worst: 0:00-0:16, with 2 false dives and 1 pass behind. See 0:07, 0:09, 0:11.

    3. Bo: counted 26, 4 under (13.3%)
      0:00-0:16  counted 13, true 13: exact
      0:16-0:30  counted 7, true 12: 5 under
      0:30-0:40  counted 6, true 5: 1 over
      Worst: 0:16-0:30, with 1 false dive and 1 pass behind. See 0:23, 0:26.
    """
  with_tool(() => {
    write_file("counts.csv", "name,0:16,0:30,end\nAnn,013,25,0030\nann,15,,33\nBo,13,20,26\n")
    write_file("answers.txt", "\u{feff}" + thirty_birds.replace("\n", "\r\n").trim_end())
    expect run_command(score) == CommandResult { stdout: "{expected}\n" }
  })
}

test "either scoring option alone, or both with any clip option, exits with 2" with scenarios {
  arguments = each(
    "--counts counts.csv",
    "--answers answers.txt",
    "--counts counts.csv --birds 1",
    "--answers answers.txt --birds 1",
    "{score} --birds 12",
    "{score} --chimney school",
    "{score} --difficulty medium",
    "{score} --seed 1",
    "{score} --length 1:00",
    "{score} --size small",
    "{score} -o clip",
  )
  with_tool(() => {
    write_file("counts.csv", "name,end\nAnn,12\n")
    write_file("answers.txt", twelve_birds)
    names = io.list_names(".")
    run = run_command(arguments)
    expect run.exit_code == 2 and run.stdout == "" and run.stderr.contains("--counts and --answers")
    expect run.stderr.contains("together") == not arguments.starts_with(score)
    expect io.list_names(".") == names
  })
}

test "a file that's missing or bad is named, and nobody is scored" with scenarios {
  good = "name,end\nAnn,12\n"
  cut_short = twelve_birds.cut_text("  0:16").0
  wrong_length = one_bird.replace("--length 0:20", "--length 0:21")
  (counts, answers, message) = each<(Str?, Str?, Str)>(
    (none, twelve_birds, `"counts.csv": no such file or folder`),
    (good, none, `"answers.txt": no such file or folder`),
    (good, cut_short, `"answers.txt": the sheet lacks the second 0:16`),
    (
      "name,end\nAnn,x\n",
      wrong_length,
      `"answers.txt": the sheet's totals disagree with its table`,
    ),
    (twelve_birds, good, `"answers.txt": it isn't an answer sheet`),
    ("name,end\n", twelve_birds, `"counts.csv": there are no volunteers`),
    (
      "name,0:08,0:12,end\nAnn,5,11,12\n\nBo,6,,5\nAnn,1,2,3\n",
      twelve_birds,
      `"counts.csv": line 4: the reading at the end is less than the one before it`,
    ),
    (
      "name,0:10,0:17,end\nAnn,9,12,12\n",
      twelve_birds,
      `"counts.csv": line 1: 0:17 isn't before the clip's end, which is 0:17`,
    ),
    (
      "name,end\nAnn,1\n\n\u{a0}\"\u{1b}Bo\nLee\"\u{a0},1\n",
      one_bird,
      `"counts.csv": line 4: the name has more than one line`,
    ),
  )
  with_tool(() => {
    if counts is some(text) { write_file("counts.csv", text) }
    if answers is some(text) { write_file("answers.txt", text) }
    expect run_command(score) == CommandResult { exit_code: 1, stderr: "roost: {message}\n" }
  })
}

test "a name that would garble the scores is refused, and isn't printed" with scenarios {
  (rows, line) = each(
    ("Bo,190\n\u{1b}[2JAnn,3\n", 3),
    ("Ann,3\nBo,190\nAnn\u{0},4\n", 4),
    ("\"Cy\u{9b}2J\",3\nBo,190\n", 2),
  )
  with_tool(() => {
    write_file("counts.csv", "name,end\n{rows}")
    write_file("answers.txt", twelve_birds)
    expect run_command(score) == CommandResult {
      exit_code: 1,
      stderr: "roost: \"counts.csv\": line {line}: the name has a control character\n",
    }
  })
}

test "the help explains scoring, and a clip still needs --birds" with scenarios {
  with_tool(() => {
    help = run_command("--help").stdout
    expect ["--counts", "--answers", "name,0:15,0:30,end"].all(words => help.contains(words))
    expect run_command("--seed 2")
      == CommandResult { exit_code: 2, stderr: "roost: --birds is needed (see --help)\n" }
  })
}

test "a clip lasts for its --length, and is scored against its sheet" with scenarios {
  set_time_limit(120s)
  (arguments, options, birds, seconds) = each(
    (
      "--birds 100 --difficulty easy --length 1:00",
      "--birds 100 --chimney school --difficulty easy --seed 1 --length 1:00",
      100,
      60,
    ),
    (
      "--length 01:15 --birds 30 --chimney mill --difficulty hard --seed 4",
      "--birds 30 --chimney mill --difficulty hard --seed 4 --length 1:15",
      30,
      75,
    ),
    (
      "--birds 1 --length 0:20",
      "--birds 1 --chimney school --difficulty medium --seed 1 --length 0:20",
      1,
      20,
    ),
  )
  (last, end) = (clock(seconds - 1), clock(seconds))
  expected = """
    Roost counting practice: scores
    {options}

    True count: {birds.with_noun("swift")} in {end}

    Group of 1: median {birds}, exact. Within 10%: 1.
      0:00-0:05  median of 1: 0, true 0: exact
      0:05-{last}  median of 1: {birds}, true {birds}: exact
      {last}-{end}  median of 1: 0, true 0: exact

    1. Ann: counted {birds}, exact
      0:00-0:05  counted 0, true 0: exact
      0:05-{last}  counted {birds}, true {birds}: exact
      {last}-{end}  counted 0, true 0: exact
    """
  with_tool(() => {
    expect run_command("{arguments} --size tiny --out clip") == CommandResult {
      stdout: "Saved {25 * seconds} frames, to play at 25 a second, and the answers.\n",
      stderr: "Saving {end} of frames, about 0.1 GB.\n",
    }

    expect is_whole_clip()
    expect read_file("clip/answers.txt") == run_command(options).stdout
    expect read_file("clip/answers.svg") is some(svg) and svg.contains(">{options}<")

    write_file("counts.csv", "name,0:05,{last},end\nAnn,0,{birds},{birds}\n")
    expect run_command("--counts counts.csv --answers clip/answers.txt")
      == CommandResult { stdout: "{expected}\n" }
  })
}

test "the fullest short clip has the entry limit in each second, and has no room for one more bird"
    with scenarios {
  with_tool(() => {
    run = run_command("--birds 325 --chimney house --difficulty expert --length 0:20")
    expect table_rows(run.stdout).map(row => row[0])
      == List.filled(6, 0) + List.filled(13, 25) + [0]

    refused = run_command("--birds 326 --difficulty expert --length 0:20")
    expect refused.exit_code == 2 and refused.stdout == "" and refused.stderr.contains("0:21")
  })
}

test "a length that can't be used is refused with the reason, and nothing is made" with scenarios {
  range = "must be m:ss or mm:ss, from 0:20 to 99:59"
  (arguments, reason) = each<(Str, Str)>(
    ("--birds 1 --length 0:19", range),
    ("--birds 50 --length 60", range),
    ("--birds 50 --length 100:00", range),
    ("--birds 50 --length -1:00", range),
    ("--birds 50 --length=", range),
    (
      "--birds 160 --difficulty easy --length 1:00",
      "must be at least 1:01 for 160 birds at easy, since only 3 may go in each second",
    ),
    (
      "--birds 10000 --length 0:20",
      "must be at least 20:57 for 10000 birds at medium, since only 8 may go in each second",
    ),
  )
  out = each("", " --out clip")
  with_tool(() => {
    names = io.list_names(".")
    expect run_command("{arguments}{out}")
      == CommandResult { exit_code: 2, stderr: "roost: --length {reason} (see --help)\n" }
    expect io.list_names(".") == names
  })
}

test "the most birds that fit in a length are accepted, and the help gives the range"
    with scenarios {
  with_tool(() => {
    run = run_command("--birds 159 --difficulty easy --length 1:00")
    expect run.exit_code == 0 and run.stdout.contains("True count: 159 swifts in 1:00\n")
    expect run.stdout.contains("(limit 3). Not counted: 16 false dives and 10 passes behind.")

    help = run_command("--help").stdout
    expect help.contains("--length M:SS") and help.contains("0:20 to 99:59")
  })
}

test "a slip in the length is refused with both sizes, and doesn't fill the disk" with scenarios {
  with_tool(() => {
    main_host().edit_disk(disk => { disk.free_bytes = 199_000_000 })
    expect run_command("--birds 3 --length 60:00 --out clip") == CommandResult {
      exit_code: 1,
      stderr: "roost: 60:00 of frames need about 62.3 GB, but only 0.1 GB is free on the disk\n",
    }

    expect io.list_names("clip").is_empty()
    expect run_command("--birds 3 --length 0:20 --size tiny --out clip") == CommandResult {
      stdout: "Saved 500 frames, to play at 25 a second, and the answers.\n",
      stderr: "Saving 0:20 of frames, about 0.1 GB.\n",
    }
  })
}

// Each size, and the bytes in one of its frames.
const frame_sizes: List<(Text, Int)> = [
  ("tiny", 43_214),
  ("small", 691_215),
  ("medium", 1_555_215),
  ("large", 2_764_816),
  ("full", 6_220_817),
]

fn in_gigabytes(tenths: F64) -> Text { "{(tenths / 10.0).to_fixed(1)} GB" }

test "any length is refused if its frames need more than is free, even by a byte" (
  length: Length,
  free: u32,
) with scenarios {
  (size, frame_bytes) = each(frame_sizes)
  needed = 25 * length.seconds * frame_bytes
  with_tool(() => {
    for left in [needed - 1, Int(free) % needed] {
      main_host().edit_disk(disk => { disk.free_bytes = left })
      (more, less) = ((F64(needed) / 1e8).ceil(), (F64(left) / 1e8).floor())
      expect run_command("--birds 3 --length {length} --size {size} --out clip") == CommandResult {
        exit_code: 1,
        stderr: "roost: {length} of frames need about {in_gigabytes(more)},"
          + " but only {in_gigabytes(less)} is free on the disk\n",
      }

      expect io.list_names("clip").is_empty()
    }
  })
}

// The disk refuses a file as large as a frame, so that the run stops at its first.
test "frames that just fit are announced before the first is saved" with scenarios {
  set_time_limit(120s)
  (options, needed, line) = each(
    ("--length 99:59 --size tiny", 149_975 * 43_214, "Saving 99:59 of frames, about 6.5 GB.\n"),
    ("--length 60:00", 90_000 * 691_215, "Saving 60:00 of frames, about 62.3 GB.\n"),
    ("--length 00:20 --size large", 500 * 2_764_816, "Saving 0:20 of frames, about 1.4 GB.\n"),
  )
  with_tool(() => {
    main_host().edit_disk(disk => {
      disk.free_bytes = needed
      disk.max_file_size = 1000
    })

    run = run_command("--birds 3 {options} --out clip")
    expect run.stderr == "{line}roost: \"clip/frames/000000.ppm\": it's too large\n"
    expect io.list_names("clip/frames").is_empty()
  })
}
