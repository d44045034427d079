// Writes the answer sheet, as plain text.
import ./flight { Flight, Setup }
import ./timing { clock }
import ./true_counts { Second }

// The lines that are the same on every sheet. src/sheet_reader.stet reads a sheet by them, so it
// has to go on accepting these words if they ever change.
pub const title = "Roost counting practice: answer sheet"
pub const moments_heading = "Most confusing moments"
pub const table_heading = "Second by second. Inside and In air are as of the second's end."

pub const column_names: List<Text> = [
  "Time", "Entries", "False dives", "Passes", "Inside", "In air",
]

pub fn text(played: Flight) -> Text {
  proved require played.is_over()

  seconds = true_counts.seconds(played)
  var lines: List<Text> = [
    title,
    options(played.setup),
    "",
    headline(played, seconds),
    totals(played.setup, seconds),
    "",
    moments_heading,
  ]

  for index, moment in true_counts.confusing_moments(seconds) {
    lines.push(
      "{index + 1}. {clock(moment.number)}  {verdict(moment)}: {reasons(moment).join(", ")}."
    )
  }

  lines.push("")
  lines.push(table_heading)
  lines.push(row(column_names))
  for second in seconds { lines.push(second_row(second)) }
  lines.join("\n") + "\n"
}

// The options that make this clip again.
pub fn options(setup: Setup) -> Text {
  length = if setup.length is some(asked) { " --length {asked}" } else { "" }
  "--birds {setup.flock_size} --chimney {setup.chimney.name} --difficulty {setup.difficulty.name}"
    + " --seed {setup.seed}{length}"
}

pub fn headline(played: Flight, seconds: [Second]) -> Text {
  "True count: {played.roost.inside().with_noun("swift", "swifts")} in {clock(seconds.size)}"
}

pub fn totals(setup: Setup, seconds: [Second]) -> Text {
  peak = seconds.map(second => second.count.entries).max() else panic("a clip is never empty")
  not_counted = feints(
    seconds.sum(second => second.distractions.false_dives),
    seconds.sum(second => second.distractions.passes),
  )
  "Busiest second: {peak} in (limit {setup.difficulty.entry_limit}). Not counted: {not_counted}."
}

pub fn feints(dive_count: Int, pass_count: Int) -> Text {
  "{false_dives(dive_count)} and {passes(pass_count)}"
}

// Sets what a moment looks like beside the truth.
pub fn verdict(moment: Second) -> Text {
  "{moment.apparent_entries()} reached the rim, {moment.count.entries} went in"
}

// Says what made a moment confusing.
pub fn reasons(moment: Second) -> List<Text> {
  found = moment.distractions
  var parts = List<Text>()
  if found.false_dives > 0 { parts.push(false_dives(found.false_dives)) }
  if found.passes > 0 { parts.push(passes(found.passes)) }
  if found.bunched > 0 {
    parts.push(found.bunched.with_noun("bunched entry", "bunched entries"))
  }

  parts
}

fn false_dives(count: Int) -> Text { count.with_noun("false dive", "false dives") }

fn passes(count: Int) -> Text { count.with_noun("pass behind", "passes behind") }

fn second_row(second: Second) -> Text {
  cells = row([
    clock(second.number),
    "{second.count.entries}",
    "{second.distractions.false_dives}",
    "{second.distractions.passes}",
    "{second.count.inside}",
    "{second.count.in_air}",
  ])
  if second.count.entries == 0 { cells } else { "{cells}  {"#".repeat(second.count.entries)}" }
}

fn row(cells: [Text]) -> Text {
  widths = [6, 7, 11, 6, 7, 7]
  List.filled_by(cells.size, index => cells[index].pad_start(widths[index])).join("  ")
}

test "a moment and its row say what happened in that second" {
  moment = Second {
    number: 72,
    count: true_counts.Count { entries: 6, inside: 40, in_air: 60 },
    distractions: true_counts.Distractions { false_dives: 1, passes: 2, bunched: 4 },
  }

  expect verdict(moment) == "9 reached the rim, 6 went in"
  expect reasons(moment) == ["1 false dive", "2 passes behind", "4 bunched entries"]
  expect second_row(moment).words().list() == ["1:12", "6", "1", "2", "40", "60", "######"]
}
