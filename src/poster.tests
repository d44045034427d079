// These tests read the finished picture as its viewers do: colors by the legend, and heights by the
// limit's line.
import ./chimney { Chimney }
import ./difficulty { Difficulty }
import ./length { Length }
import ./outlines
import ./sample_flights { flown }

data Point { x: F64, y: F64 }

fn between(text: Str, start: Str, end: Str) -> Text {
  (_, some(rest)) = text.cut_text(start) else panic("a part of the picture is missing")
  rest.cut_text(end).0
}

fn number_between(text: Str, start: Str, end: Str) -> F64 {
  between(text, start, end).to_float() else panic("that isn't a number")
}

// Returns what follows each `start`, up to the next.
fn sections(text: Str, start: Str) -> List<Text> {
  text.split_text(start).list()[1..].map(section => "{section}")
}

table legend_label(move: Move) -> Str {
  :entry       => ">Went in<"
  :false_dive  => ">False dive, not counted<"
  :pass_behind => ">Pass behind, not counted<"
}

fn legend_color(page: Str, move: Move) -> Text {
  items = sections(page, "<rect ")
  item = items.first_where(each => each.contains(legend_label(move))) else panic("it has a legend")
  between(item, `fill="`, `"`)
}

fn dives_in(played: Flight, second: Int) -> List<Route> {
  played.routes.filter(route => route.at_rim / 25 == second)
}

// Returns where the first chart's dashed line ends.
fn limit_line(page: Str) -> Point {
  line = sections(page, `<path d="M0`).first_where(path => path.contains("stroke-dasharray"))
    else panic("a chart has a dashed line")
  Point { x: number_between(line, "H", `"`), y: number_between(line, " ", "H") }
}

// Returns a color for each bird in a bar, from its foot up.
fn bar_colors(column: Str, bird_height: F64) -> List<Text> {
  var colors = List<Text>()
  for block in sections(column, "<path d='") {
    expect (number_between(block, "M-6 ", "h") / bird_height).round() == F64(colors.size)
    top = (number_between(block, "V", "h") / bird_height).round()
    while F64(colors.size) < top { colors.push(between(block, "fill='", "'")) }
  }

  colors
}

test "the picture shows each second's true entries, and a track for each bird in a moment" {
  played = flown(120, :mill, :easy)
  seconds = true_counts.seconds(played)
  expect seconds.size > seconds_per_chart

  page = svg(played)
  labels =
    page.split_text("class='entries'").list()[1..].map(rest => rest.cut('>').1?.cut('<').0.to_int())
  expect labels.filter_map(label => label)
    == seconds.map(second => Int(second.count.entries)).filter(entries => entries > 0)
  expect page.count("<polyline")
    == true_counts.confusing_moments(seconds).sum(moment => moment.apparent_entries())
  expect page.count("<circle") == 5
}

test "each bar shows its second's entries, false dives and passes, in the legend's colors" {
  set_time_limit(120s)

  // The easy clip is long enough to need a second chart.
  (difficulty, limit) = each((Difficulty.easy, 3), (:expert, 25))
  played = flown(120, :mill, difficulty)
  page = svg(played)
  expect Set.of(Move.all.map(move => legend_color(page, move))).size == 3

  moments = true_counts.confusing_moments(true_counts.seconds(played)).map(moment => moment.number)
  bird_height = limit_line(page).y / F64(limit)
  columns = sections(page, "<g transform='translate")
  expect 25 * columns.size == played.roost.frame + 1
  for second, column in columns {
    moves = dives_in(played, second).map(route => route.move).sorted_by(move => Int(move))
    expect bar_colors(column, bird_height) == moves.map(move => legend_color(page, move))
    expect column.starts_with("({8 + 16 * (second % 60)} 0)")
    expect column.contains(">{clock(second)}<") == (second % 5 == 0)
    expect column.contains("<circle") == moments.has(second)
    if moments.find(second) is some(rank) {
      expect between(column, `fill="#fff">`, "<") == "{rank + 1}"
    }
  }
}

fn charts_in(page: Str) -> List<Text> {
  sections(page, `<g transform="translate(40`).filter(group => group.contains("stroke-dasharray"))
}

test "the charts say what their bars and their lines stand for" {
  set_time_limit(120s)
  (flock_size, difficulty, limit) =
    each((120, Difficulty.easy, 3), (20, :medium, 8), (200, :hard, 15), (20, :expert, 25))
  played = flown(flock_size, :school, difficulty)
  page = svg(played)
  expect not page.contains("True entries per second")
  expect between(page, ">Birds reaching the rim each second</text>", "</text>")
    .ends_with(">Only the dark part of a bar went in. The number under a bar is its true entries.")

  expect charts_in(page).size == played.roost.frame / (25 * 60) + 1
  for minute in charts_in(page) {
    label = sections(minute, "<text")[0]
    expect between(label, ">", "<") == "entry limit {limit}"
    expect number_between(label, ` y="`, `"`) == limit_line(minute).y
    expect 0.0 < number_between(label, ` x="`, `"`) - limit_line(minute).x < 10.0
  }
}

test "a long clip's charts lie one below another, inside the picture" {
  page = svg(flown(120, :mill, :easy))
  [first, second] =
    charts_in(page).map(group => number_between(group, " ", ")")) else panic("it has two")
  expect second - first > F64(tallest_bar) and second < number_between(page, `height="`, `"`)
}

// Tells a track's kind from its shape alone. The rim is at y = 0, and y grows downward.
fn move_shown(line: Str) -> Move {
  points = between(line, "points='", "'")
  match points.words().list().count(point => number_between(point, ",", " ") > 0) {
    0 => :false_dive
    1 => :entry
    else => :pass_behind
  }
}

test "each card has its moment's numbers, and each track has the color of what it shows" {
  (chimney, centimeters) = each((Chimney.house, 90), (:school, 160), (:mill, 240))
  played = flown(60, chimney, :hard, seed: 2)
  page = svg(played)
  for line in [1, 3, 4] {
    expect page.contains(">{sheet_writer.text(played).lines()[line]}<")
  }

  cards = sections(page, "<svg width=")
  expect cards.size == 5
  for index, moment in true_counts.confusing_moments(true_counts.seconds(played)) {
    shown = cards[index]
    moves = dives_in(played, moment.number).map(route => route.move)
    entries = moves.count(move => move is :entry)
    expect shown.contains("<rect x=\"{-centimeters / 2}\" width=\"{centimeters}\"")
    expect shown.contains(">{index + 1}. At {clock(moment.number)}<")
    expect shown.contains(">{moves.size} reached the rim, {entries} went in<")
    expect sheet_writer.reasons(moment).all(reason => shown.contains(">{reason}<"))

    tracks = sections(shown, "<polyline ")
    expect tracks.map(line => move_shown(line)) == moves
    expect tracks.map(line => between(line, "stroke='", "'"))
      == moves.map(move => legend_color(page, move))
  }
}

fn expect_clear_text(page: Str) {
  (width, height) = (number_between(page, `width="`, `"`), number_between(page, `height="`, `"`))
  expect page.contains("viewBox=\"0 0 {width} {height}\"")

  all = outlines.on_page(page)
  expect all.count(outline => outline.kind is :text) == page.count("<text")
  expect all.count(outline => outline.kind is :bar) == page.count("<path d='")
  expect all.count(outline => outline.kind is :badge) == page.count("<circle")
  expect all.filter(outline => not outline.is_within(width, height)) == []
  for index, outline in all {
    if outline.kind is not :text { continue }

    // A text overlaps only itself, and a badge's number its own badge.
    first = if index > 0 and all[index - 1].kind is :badge { index - 1 } else { index }
    expect all.filter(other => other.overlaps(outline)) == all[first..index + 1]
  }
}

test "no text is cut off or overlaps anything in a real clip's picture" {
  set_time_limit(120s)
  (flock_size, difficulty) = (each(1, 200), each(Difficulty.all))
  expect_clear_text(svg(flown(flock_size, :school, difficulty, seed: Int.min_value())))
}

test "the options end with the length, and still fit in the picture" {
  page = svg(flown(2, :school, :medium, seed: Int.min_value(), length: Length { seconds: 600 }))
  expect page.contains(" --seed {Int.min_value()} --length 10:00</text>")
  expect_clear_text(page)
}

test "no text is cut off or overlaps anything when every second is as busy as the busiest" {
  difficulty = each(Difficulty.all)
  played = flown(1, :school, difficulty)

  // With no feints, the line is level with the bars' tops. The badges go on the seconds that are
  // nearest to the caption, the limit's labels and the chart above. The last chart has one bar.
  feints = each(0, difficulty.entry_limit)
  seconds = List.filled_by(121, number => Second {
    number,
    count: true_counts.Count { entries: difficulty.entry_limit, inside: 0, in_air: 0 },
    distractions: true_counts.Distractions {
      false_dives: feints,
      passes: feints,
      bunched: if number is 0 | 59 | 60 | 119 | 120 { difficulty.entry_limit } else { 0 },
    },
  })

  expect_clear_text(draw(played, seconds))
}
