// Writes the volunteers' scores and the group's, as plain text.
import ./counts { Counts }
import ./group_scores { Group, Median }
import ./sheet_reader { Sheet }
import ./sheet_writer
import ./timing { clock }
import ./volunteer_scores { Score, Tally, Worst }

pub fn text(counted: Counts, sheet: Sheet) -> Text {
  proved require counted.is_for(sheet.totals.length)

  all = volunteer_scores.closest_first(counted.volunteers, sheet)
  var lines: List<Text> = ["Roost counting practice: scores", sheet.options, "", sheet.headline, ""]
  lines.append(group_lines(group_scores.of(all, counted.times)))
  for score in all {
    lines.push("")
    lines.append(volunteer_lines(score, score.rank_among(all)))
  }

  lines.join("\n") + "\n"
}

fn group_lines(whole: Group) -> List<Text> {
  total = whole.total
  var lines: List<Text> = [
    "Group of {total.counters}: median {birds(total.halves)},"
      + " {total_error(total.halves, total.truth)}. Within 10%: {whole.within_a_tenth}.",
  ]

  for stretch in whole.stretches {
    median = stretch.median
    lines.push(
      "  {span(stretch.start, stretch.end)}  median of {median.counters}:"
        + " {comparison(median.halves, median.truth)}"
    )
  }

  lines
}

fn volunteer_lines(score: Score, rank: Int) -> List<Text> {
  var lines: List<Text> = [
    "{rank}. {score.name}: counted {score.total.counted},"
      + " {total_error(2 * score.total.counted, score.total.truth)}",
  ]

  for stretch in score.stretches {
    lines.push(
      "  {span(stretch.start, stretch.end)}  counted"
        + " {comparison(2 * stretch.tally.counted, stretch.tally.truth)}"
    )
  }

  if score.worst is some(worst) { lines.push(worst_line(worst)) }
  lines
}

fn worst_line(worst: Worst) -> Text {
  line = "  Worst: {span(worst.stretch.start, worst.stretch.end)},"
    + " with {sheet_writer.feints(worst.false_dives, worst.passes)}."
  if worst.moments.is_empty() { return line }
  "{line} See {worst.moments.map(second => clock(second)).join(", ")}."
}

fn span(start: Int, end: Int) -> Text { "{clock(start)}-{clock(end)}" }

// From here on, a count is given in half birds, so that it may be a median.
fn birds(halves: Int) -> Text {
  if halves % 2 == 0 { "{halves / 2}" } else { "{halves / 2}.5" }
}

fn comparison(halves: Int, truth: Int) -> Text {
  "{birds(halves)}, true {truth}: {error(halves, truth)}"
}

fn error(halves: Int, truth: Int) -> Text {
  over = halves - 2 * truth
  if over == 0 { "exact" } else if over > 0 { "{birds(over)} over" } else { "{birds(-over)} under" }
}

fn total_error(halves: Int, truth: Int) -> Text {
  if halves == 2 * truth { return "exact" }
  tenths = tenths_of_a_percent((halves - 2 * truth).abs(), 2 * truth)
  "{error(halves, truth)} ({tenths / 10}.{tenths % 10}%)"
}

fn tenths_of_a_percent(part: Int, whole: Int) -> Int {
  require part >= 0 and whole > 0

  // It's the nearest, and of two that are as near, the greater.
  claim -whole < 2 * (result * whole - 1000 * part) <= whole

  (2000 * part + whole) / (2 * whole)
}
