// Saving a clip with --out, even beside another run or on a disk that fails.
import codec
import io
import sha256
import server/scenarios {
  CommandResult, power_loss, read_file, run_command, start_command, write_file,
}
import ../flight { Setup }
import ../main { with_tool }
import ../poster
import ../sheet_writer
import ./helpers { expect_frames_of, frame_file, is_whole_clip, table_rows, tiny_clip, tiny_setup }

// A trainer's old options have to give the clip that they always did.
test "a known clip's frames and answers.txt are saved byte for byte" with scenarios {
  with_tool(() => {
    expect run_command("--birds 3 --difficulty easy --seed 2 --size tiny --out clip")
      == CommandResult { stdout: "Saved 350 frames, to play at 25 a second, and the answers.\n" }

    var hash = sha256.Sha256.new()
    for name in io.list_names("clip/frames") { hash.add(io.read("clip/frames/{name}")) }
    hash.add(io.read("clip/answers.txt"))
    expect codec.hex(hash.digest())
      == "f3f9146f2f5b579dfcc9fa106c22b88ac740e7609b93a1f4d653611f6afbb756"
  })
}

test "a saved clip has 25 frames for each second of the sheet that would be printed"
    with scenarios {
  with_tool(() => {
    printed = run_command("--birds 1").stdout
    frames = 25 * table_rows(printed).size
    expect run_command(tiny_clip) == CommandResult {
      stdout: "Saved {frames} frames, to play at 25 a second, and the answers.\n",
    }

    expect read_file("clip/answers.txt") == printed
    expect read_file("clip/answers.svg") is some(svg) and svg.contains("True count: 1 swift in ")
    expect is_whole_clip()
  })
}

test "every saved file is of the clip that was asked for" with scenarios {
  set_time_limit(120s)
  (options, setup) = each(
    ("--birds 5", Setup { flock_size: 5, chimney: :school, difficulty: :medium, seed: 1 }),
    (
      "--birds 7 --chimney house --difficulty easy --seed -3",
      Setup { flock_size: 7, chimney: :house, difficulty: :easy, seed: -3 },
    ),
    (
      "--birds 200 --chimney mill --difficulty expert --seed 8",
      Setup { flock_size: 200, chimney: :mill, difficulty: :expert, seed: 8 },
    ),
  )
  with_tool(() => {
    expect run_command("{options} --size tiny --out clip").exit_code == 0

    played = expect_frames_of(setup)
    expect read_file("clip/answers.txt") == sheet_writer.text(played)
    expect read_file("clip/answers.svg") == poster.svg(played)
  })
}

test "a folder that holds anything is left alone" with scenarios {
  with_tool(() => {
    write_file("clip/answers.txt", "earlier")
    run = run_command(tiny_clip)
    expect run.exit_code == 1 and run.stderr.contains("empty")
    expect read_file("clip/answers.txt") == "earlier" and frame_file(0) is none
  })
}

test "a clip with a length isn't announced if its folder is in use" with scenarios {
  with_tool(() => {
    write_file("clip/notes.txt", "mine\n")
    expect run_command("--birds 2 --length 0:20 --size tiny -o clip")
      == CommandResult { exit_code: 1, stderr: "roost: \"clip\": the folder isn't empty\n" }
  })
}

test "of two runs into one folder at once, one makes its clip and the other is refused"
    with scenarios {
  with_tool(() => {
    first = start_command(tiny_clip)
    second = start_command("{tiny_clip} --difficulty expert")
    codes = [first.wait_for_exit(1h), second.wait_for_exit(1h)]
    expect codes == [0, 1] or codes == [1, 0]
    expect is_whole_clip()

    made = if codes[0] == 0 { tiny_setup } else { Setup { ..tiny_setup, difficulty: :expert } }
    expect read_file("clip/answers.txt") == sheet_writer.text(expect_frames_of(made))
  })
}

test "whatever fails, answers are only ever left beside all of their frames" with scenarios {
  set_time_limit(120s)
  with_tool(() => {
    run = simulate(() => run_command(tiny_clip))
    power_loss()

    has_answers =
      read_file("clip/answers.txt") is not none or read_file("clip/answers.svg") is not none
    if run.exit_code == 0 {
      expect is_whole_clip() and read_file("clip/answers.svg") is not none
    }

    if has_answers { _ = expect_frames_of(tiny_setup) }
  })
}
