// The answer sheet that's printed when there's no --out.
import server/scenarios { CommandResult, run_command }
import ../main { with_tool }
import ../sample_sheets { nearly_full, one_bird, thirty_birds, twelve_birds }
import ./helpers { table_rows }

// A trainer's old options have to give the sheet that they always did.
test "a known sheet is printed byte for byte" with scenarios {
  (options, expected) = each(
    ("--birds 12 --difficulty expert", twelve_birds),
    ("--birds 1 --length 0:20", one_bird),
    ("--birds 300 --chimney mill --difficulty expert --seed -5 --length 0:20", nearly_full),
    ("--birds 30 --chimney house --difficulty easy --seed 9 --length 0:40", thirty_birds),
  )
  with_tool(() => {
    expect run_command(options) == CommandResult { stdout: expected }
  })
}

test "the printed sheet accounts for every bird, within the limit" with scenarios {
  (difficulty, limit) = each(("easy", 3), ("medium", 8), ("hard", 15), ("expert", 25))
  with_tool(() => {
    run = run_command("--birds 90 --chimney mill --difficulty {difficulty}")
    expect run.exit_code == 0 and run.stdout.contains("True count: 90 swifts in ")
    var total = 0
    for row in table_rows(run.stdout) {
      [entries, _, _, inside, in_air] = row else panic("a row has five numbers")
      total += entries
      expect entries <= limit and inside == total and inside + in_air == 90
    }

    expect total == 90
    expect run.stdout.lines().count(line => line.contains(" reached the rim, ")) == 5
  })
}

test "the same options give the same sheet, and another seed gives another" with scenarios {
  with_tool(() => {
    first = run_command("--birds 20 --seed 5").stdout
    expect run_command(first.lines()[1]).stdout == first
    expect table_rows(run_command("--birds 20 --seed 6").stdout) != table_rows(first)
  })
}

test "the sheet repeats the options that it was made with" with scenarios {
  chimney = each("house", "school", "mill")
  (difficulty, seed) =
    each(("easy", 0), ("medium", -1), ("hard", Int.max_value()), ("expert", Int.min_value()))
  options = "--birds 2 --chimney {chimney} --difficulty {difficulty} --seed {seed}"
  with_tool(() => { expect run_command(options).stdout.lines()[1] == options })
}

test "an easy clip has README.md's 10 false dives and 6 passes for each 100 entries"
    with scenarios {
  with_tool(() => {
    totals = run_command("--birds 200 --difficulty easy").stdout.lines()[4]
    expect totals.cut_text("Not counted: ").1 == "20 false dives and 12 passes behind."
  })
}
