// The options, and how bad ones are refused. These tests and those in src/command/ run the real
// main on a simulated machine.
import io
import server/scenarios { CommandResult, run_command, write_file }

pub fn with_tool(scene: fn()) { scenarios.run(main, autostart: false, scene) }

test "bad options are refused" with scenarios {
  arguments =
    each("", "--birds 0", "--birds -4", "--birds 5 --chimney x", "--birds 5 --difficulty x")
  with_tool(() => {
    run = run_command(arguments)
    expect run.exit_code == 2 and run.stdout == "" and run.stderr.starts_with("roost: ")
  })
}

test "a flock of more than 10,000 is refused with the range, and nothing is made" with scenarios {
  arguments = each(
    "--birds 10001",
    "--birds 100000000000 --difficulty easy",
    "--birds 20000 --size tiny --out clip",
    "--birds {Int.max_value()} --out clip",
  )
  with_tool(() => {
    names = io.list_names(".")
    expect run_command(arguments)
      == CommandResult { exit_code: 2, stderr: "roost: --birds must be 1 to 10000 (see --help)\n" }
    expect io.list_names(".") == names
  })
}

// The folder is in use, so that the run stops before its long flight.
test "a flock of 10,000 is accepted, and the help gives that limit" with scenarios {
  with_tool(() => {
    write_file("clip/notes.txt", "mine\n")
    run = run_command("--birds 10000 --out clip")
    expect run.exit_code == 1 and run.stdout == "" and run.stderr.contains("empty")
    expect run_command("--help").stdout.contains("in the flock (1 to 10000)")
  })
}

test "the help explains scoring, and a clip still needs --birds" with scenarios {
  with_tool(() => {
    help = run_command("--help").stdout
    expect ["--counts", "--answers", "name,0:15,0:30,end"].all(words => help.contains(words))
    expect run_command("--seed 2")
      == CommandResult { exit_code: 2, stderr: "roost: --birds is needed (see --help)\n" }
  })
}
