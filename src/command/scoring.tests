// Scoring the volunteers with --counts and --answers.
import io
import server/scenarios { CommandResult, run_command, write_file }
import ../main { with_tool }
import ../sample_sheets { one_bird, thirty_birds, twelve_birds }
import ./helpers { clip_files }

const score = "--counts counts.csv --answers answers.txt"

test "counts are scored against a sheet without its frames, and no file is changed" with scenarios {
  set_time_limit(120s)
  expected = """
    Roost counting practice: scores
    --birds 200 --chimney school --difficulty hard --seed 1

    True count: 200 swifts in 0:41

    Group of 2: median 187.5, 12.5 under (6.3%). Within 10%: 1.
      0:00-0:15  median of 2: 79, true 79: exact
      0:15-0:30  median of 1: 80, true 94: 14 under
      0:30-0:41  median of 1: 21, true 27: 6 under

    1. Ann: counted 204, 4 over (2.0%)
      0:00-0:15  counted 88, true 79: 9 over
      0:15-0:41  counted 116, true 121: 5 under
      Worst: 0:00-0:15, with 23 false dives and 17 passes behind. See 0:10, 0:12.

    2. Bo: counted 171, 29 under (14.5%)
      0:00-0:15  counted 70, true 79: 9 under
      0:15-0:30  counted 80, true 94: 14 under
      0:30-0:41  counted 21, true 27: 6 under
      Worst: 0:15-0:30, with 33 false dives and 18 passes behind. See 0:23, 0:24, 0:25.
    """
  with_tool(() => {
    write_file("clip/counts.csv", "name,0:15,0:30,end\nBo,70,150,171\nAnn,88,,204\n")
    write_file("clip/answers.txt", run_command("--birds 200 --difficulty hard").stdout)
    (names, files) = (io.list_names("."), clip_files("clip"))
    expect run_command("--counts clip/counts.csv --answers clip/answers.txt")
      == CommandResult { stdout: "{expected}\n" }
    expect clip_files("clip") == files and io.list_names(".") == names
  })
}

test "a sheet with CRLF, readings with zeros and names that differ in case are scored"
    with scenarios {
  expected = """
    Roost counting practice: scores
    --birds 30 --chimney house --difficulty easy --seed 9 --length 0:40

    True count: 30 swifts in 0:40

    Group of 3: median 30, exact. Within 10%: 2.
      0:00-0:16  median of 3: 13, true 13: exact
      0:16-0:30  median of 2: 9.5, true 12: 2.5 under
      0:30-0:40  median of 2: 5.5, true 5: 0.5 over

    1. Ann: counted 30, exact
      0:00-0:16  counted 13, true 13: exact
      0:16-0:30  counted 12, true 12: exact
      0:30-0:40  counted 5, true 5: exact

    2. ann: counted 33, 3 over (10.0%)
      0:00-0:16  counted 15, true 13: 2 over
      0:16-0:40  counted 18, true 17: 1 over
      Worst: 0:00-0:16, with 2 false dives and 1 pass behind. See 0:07, 0:09, 0:11.

    3. Bo: counted 26, 4 under (13.3%)
      0:00-0:16  counted 13, true 13: exact
      0:16-0:30  counted 7, true 12: 5 under
      0:30-0:40  counted 6, true 5: 1 over
      Worst: 0:16-0:30, with 1 false dive and 1 pass behind. See 0:23, 0:26.
    """
  with_tool(() => {
    write_file("counts.csv", "name,0:16,0:30,end\nAnn,013,25,0030\nann,15,,33\nBo,13,20,26\n")
    write_file("answers.txt", "\u{feff}" + thirty_birds.replace("\n", "\r\n").trim_end())
    expect run_command(score) == CommandResult { stdout: "{expected}\n" }
  })
}

test "either scoring option alone, or both with any clip option, exits with 2" with scenarios {
  arguments = each(
    "--counts counts.csv",
    "--answers answers.txt",
    "--counts counts.csv --birds 1",
    "--answers answers.txt --birds 1",
    "{score} --birds 12",
    "{score} --chimney school",
    "{score} --difficulty medium",
    "{score} --seed 1",
    "{score} --length 1:00",
    "{score} --size small",
    "{score} -o clip",
  )
  with_tool(() => {
    write_file("counts.csv", "name,end\nAnn,12\n")
    write_file("answers.txt", twelve_birds)
    names = io.list_names(".")
    run = run_command(arguments)
    expect run.exit_code == 2 and run.stdout == "" and run.stderr.contains("--counts and --answers")
    expect run.stderr.contains("together") == not arguments.starts_with(score)
    expect io.list_names(".") == names
  })
}

test "a file that's missing or bad is named, and nobody is scored" with scenarios {
  good = "name,end\nAnn,12\n"
  cut_short = twelve_birds.cut_text("  0:16").0
  wrong_length = one_bird.replace("--length 0:20", "--length 0:21")
  (counts, answers, message) = each<(Str?, Str?, Str)>(
    (none, twelve_birds, `"counts.csv": no such file or folder`),
    (good, none, `"answers.txt": no such file or folder`),
    (good, cut_short, `"answers.txt": the sheet lacks the second 0:16`),
    (
      "name,end\nAnn,x\n",
      wrong_length,
      `"answers.txt": the sheet's totals disagree with its table`,
    ),
    (twelve_birds, good, `"answers.txt": it isn't an answer sheet`),
    ("name,end\n", twelve_birds, `"counts.csv": there are no volunteers`),
    (
      "name,0:08,0:12,end\nAnn,5,11,12\n\nBo,6,,5\nAnn,1,2,3\n",
      twelve_birds,
      `"counts.csv": line 4: the reading at the end is less than the one before it`,
    ),
    (
      "name,0:10,0:17,end\nAnn,9,12,12\n",
      twelve_birds,
      `"counts.csv": line 1: 0:17 isn't before the clip's end, which is 0:17`,
    ),
    (
      "name,end\nAnn,1\n\n\u{a0}\"\u{1b}Bo\nLee\"\u{a0},1\n",
      one_bird,
      `"counts.csv": line 4: the name has more than one line`,
    ),
  )
  with_tool(() => {
    if counts is some(text) { write_file("counts.csv", text) }
    if answers is some(text) { write_file("answers.txt", text) }
    expect run_command(score) == CommandResult { exit_code: 1, stderr: "roost: {message}\n" }
  })
}

test "a name that would garble the scores is refused, and isn't printed" with scenarios {
  (rows, line) = each(
    ("Bo,190\n\u{1b}[2JAnn,3\n", 3),
    ("Ann,3\nBo,190\nAnn\u{0},4\n", 4),
    ("\"Cy\u{9b}2J\",3\nBo,190\n", 2),
  )
  with_tool(() => {
    write_file("counts.csv", "name,end\n{rows}")
    write_file("answers.txt", twelve_birds)
    expect run_command(score) == CommandResult {
      exit_code: 1,
      stderr: "roost: \"counts.csv\": line {line}: the name has a control character\n",
    }
  })
}
