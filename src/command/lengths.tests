// Clips that are made with --length, and lengths that are refused.
import io
import server/scenarios { CommandResult, read_file, run_command, write_file }
import ../main { with_tool }
import ../timing { clock }
import ./helpers { is_whole_clip, table_rows }

test "a clip lasts for its --length, and is scored against its sheet" with scenarios {
  set_time_limit(120s)
  (arguments, options, birds, seconds) = each(
    (
      "--birds 100 --difficulty easy --length 1:00",
      "--birds 100 --chimney school --difficulty easy --seed 1 --length 1:00",
      100,
      60,
    ),
    (
      "--length 01:15 --birds 30 --chimney mill --difficulty hard --seed 4",
      "--birds 30 --chimney mill --difficulty hard --seed 4 --length 1:15",
      30,
      75,
    ),
    (
      "--birds 1 --length 0:20",
      "--birds 1 --chimney school --difficulty medium --seed 1 --length 0:20",
      1,
      20,
    ),
  )
  (last, end) = (clock(seconds - 1), clock(seconds))
  expected = """
    Roost counting practice: scores
    {options}

    True count: {birds.with_noun("swift")} in {end}

    Group of 1: median {birds}, exact. Within 10%: 1.
      0:00-0:05  median of 1: 0, true 0: exact
      0:05-{last}  median of 1: {birds}, true {birds}: exact
      {last}-{end}  median of 1: 0, true 0: exact

    1. Ann: counted {birds}, exact
      0:00-0:05  counted 0, true 0: exact
      0:05-{last}  counted {birds}, true {birds}: exact
      {last}-{end}  counted 0, true 0: exact
    """
  with_tool(() => {
    expect run_command("{arguments} --size tiny --out clip") == CommandResult {
      stdout: "Saved {25 * seconds} frames, to play at 25 a second, and the answers.\n",
      stderr: "Saving {end} of frames, about 0.1 GB.\n",
    }

    expect is_whole_clip()
    expect read_file("clip/answers.txt") == run_command(options).stdout
    expect read_file("clip/answers.svg") is some(svg) and svg.contains(">{options}<")

    write_file("counts.csv", "name,0:05,{last},end\nAnn,0,{birds},{birds}\n")
    expect run_command("--counts counts.csv --answers clip/answers.txt")
      == CommandResult { stdout: "{expected}\n" }
  })
}

test "the fullest short clip has the entry limit in each second, and has no room for one more bird"
    with scenarios {
  with_tool(() => {
    run = run_command("--birds 325 --chimney house --difficulty expert --length 0:20")
    expect table_rows(run.stdout).map(row => row[0])
      == List.filled(6, 0) + List.filled(13, 25) + [0]

    refused = run_command("--birds 326 --difficulty expert --length 0:20")
    expect refused.exit_code == 2 and refused.stdout == "" and refused.stderr.contains("0:21")
  })
}

test "the most birds that fit in a length are accepted, and the help gives the range"
    with scenarios {
  with_tool(() => {
    run = run_command("--birds 159 --difficulty easy --length 1:00")
    expect run.exit_code == 0 and run.stdout.contains("True count: 159 swifts in 1:00\n")
    expect run.stdout.contains("(limit 3). Not counted: 16 false dives and 10 passes behind.")

    help = run_command("--help").stdout
    expect help.contains("--length M:SS") and help.contains("0:20 to 99:59")
  })
}

test "a length that can't be used is refused with the reason, and nothing is made" with scenarios {
  range = "must be m:ss or mm:ss, from 0:20 to 99:59"
  (arguments, reason) = each<(Str, Str)>(
    ("--birds 1 --length 0:19", range),
    ("--birds 50 --length 60", range),
    ("--birds 50 --length 100:00", range),
    ("--birds 50 --length -1:00", range),
    ("--birds 50 --length=", range),
    (
      "--birds 160 --difficulty easy --length 1:00",
      "must be at least 1:01 for 160 birds at easy, since only 3 may go in each second",
    ),
    (
      "--birds 10000 --length 0:20",
      "must be at least 20:57 for 10000 birds at medium, since only 8 may go in each second",
    ),
  )
  out = each("", " --out clip")
  with_tool(() => {
    names = io.list_names(".")
    expect run_command("{arguments}{out}")
      == CommandResult { exit_code: 2, stderr: "roost: --length {reason} (see --help)\n" }
    expect io.list_names(".") == names
  })
}
