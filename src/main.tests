// These tests run the real main on a simulated machine.
import server/scenarios { run_command }

fn with_tool(scene: fn()) { scenarios.run(main, autostart: false, scene) }

// Returns the numbers in each row of a sheet's table, after the time.
fn table_rows(printed: Str) -> List<List<Int>> {
  (_, some(rows)) = printed.cut_text("In air\n") else panic("the sheet has a table")
  rows.lines().map(line => line.words().filter_map(word => word.to_int()))
}

test "the printed sheet accounts for every bird, within the limit" with scenarios {
  (difficulty, limit) = each(("easy", 3), ("medium", 8), ("hard", 15), ("expert", 25))
  with_tool(() => {
    run = run_command("--birds 90 --chimney mill --difficulty {difficulty}")
    expect run.exit_code == 0 and run.stdout.contains("True count: 90 swifts in ")
    var total = 0
    for row in table_rows(run.stdout) {
      [entries, _, _, inside, in_air] = row else panic("a row has five numbers")
      total += entries
      expect entries <= limit and inside == total and inside + in_air == 90
    }

    expect total == 90
  })
}

test "the same options give the same sheet, and another seed gives another" with scenarios {
  with_tool(() => {
    first = run_command("--birds 20 --seed 5").stdout
    expect run_command(first.lines()[1]).stdout == first
    expect table_rows(run_command("--birds 20 --seed 6").stdout) != table_rows(first)
  })
}

test "bad options are refused" with scenarios {
  arguments =
    each("", "--birds 0", "--birds -4", "--birds 5 --chimney x", "--birds 5 --difficulty x")
  with_tool(() => {
    run = run_command(arguments)
    expect run.exit_code == 2 and run.stdout == "" and run.stderr.starts_with("roost: ")
  })
}
