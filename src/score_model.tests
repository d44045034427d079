// Compares the whole report with a slow model's, which shares no code with the program.
import sim
import ./counts
import ./sample_sheets { Dives, made_up }
import ./score_report
import ./sheet_reader

// `readings` has one for each column, and none for a blank.
data Counter { name: Text, readings: List<Int?> }

// `columns` are the times of the readings, and the last is the clip's length.
data Session { clip: List<Dives>, moments: List<Int>, columns: List<Int>, counters: List<Counter> }

// The numbers are small, so that ties and exact counts are common.
fn draw_session() -> Session {
  var clip = List.filled_by(1 + Sim.below(9), _ => {
    Dives { entries: u8(Sim.below(4)), false_dives: u8(Sim.below(3)), passes: u8(Sim.below(3)) }
  })

  clip[0].entries += 1  // A flock is never empty.
  var moments = List<Int>(), columns = List<Int>()
  for _ in 0..Sim.below(6) { moments.push_unique(Sim.below(clip.size)) }
  for time in 1..=clip.size {
    if time == clip.size or Sim.below(2) == 0 { columns.push(time) }
  }

  var counters = List<Counter>()
  for index in 0..1 + Sim.below(6) {
    var readings = List<Int?>(), total = 0
    for time in columns {
      total += Sim.below(7)
      readings.push(if time == clip.size or Sim.below(3) > 0 { total } else { none })
    }

    counters.push(Counter { name: "Counter {9 - index}", readings })
  }

  Session { clip, moments, columns, counters }
}

fn at(second: Int) -> Text { "0:0{second}" }

fn Session.csv(self) -> Text {
  var text = "name," + @columns[..@columns.size - 1].map(time => "{at(time)},").join("") + "end\n"
  for counter in @counters {
    cells = counter.readings.map(reading => if reading is some(n) { "{n}" } else { "" })
    text.add("{counter.name},{cells.join(",")}\n")
  }

  text
}

fn Session.truth(self, start: Int, end: Int) -> Int {
  @clip[start..end].sum(second => Int(second.entries))
}

fn Session.reading(self, counter: Counter, time: Int) -> Int? {
  if time == 0 { 0 } else { counter.readings[try @columns.find(time)] }
}

// What the counter counted, if this is one of their stretches.
fn Session.counted(self, counter: Counter, start: Int, end: Int) -> Int? {
  for between in start + 1..end {
    if @reading(counter, between) is not none { return none }
  }

  try @reading(counter, end) - try @reading(counter, start)
}

fn Counter.total(self) -> Int {
  @readings[@readings.size - 1] else panic("end is never blank")
}

fn median(take values: List<Int>) -> F64 {
  values.sort()
  while values.size > 2 { values = copy values[1..values.size - 1] }
  F64(values.sum()) / F64(values.size)
}

fn error(counted: F64, truth: Int) -> Text {
  over = counted - F64(truth)
  if over > 0.0 { "{over} over" } else if over < 0.0 { "{-over} under" } else { "exact" }
}

fn total_error(counted: F64, truth: Int) -> Text {
  percent = ((counted - F64(truth)).abs() * 1000.0 / F64(truth)).round() / 10.0
  error(counted, truth) + if counted == F64(truth) { "" } else { " ({percent.to_fixed(1)}%)" }
}

fn Session.group_model(self) -> Text {
  flock = @truth(0, @clip.size)
  totals = @counters.map(counter => counter.total())
  close = totals.count(total => F64((total - flock).abs()) <= F64(flock) / 10.0)
  var text =
    "Group of {totals.size}: median {median(totals)}, {total_error(median(totals), flock)}."
  text.add(" Within 10%: {close}.\n")
  for column, end in @columns {
    start = if column == 0 { 0 } else { @columns[column - 1] }
    found = @counters.filter_map(counter => @counted(counter, start, end))
    if found.is_empty() { continue }
    text.add("  {at(start)}-{at(end)}  median of {found.size}: {median(found)}, ")
    text.add("true {@truth(start, end)}: {error(median(found), @truth(start, end))}\n")
  }

  text
}

// A counter's score, but for the rank. It looks at nobody else.
fn Session.counter_model(self, counter: Counter) -> Text {
  total = total_error(F64(counter.total()), @truth(0, @clip.size))
  var text = "{counter.name}: counted {counter.total()}, {total}\n", worst = "", most = 0
  for start in 0..@clip.size {
    for end in start + 1..=@clip.size {
      counted = @counted(counter, start, end) else continue
      truth = @truth(start, end)
      text.add("  {at(start)}-{at(end)}  counted {counted}, true {truth}: ")
      text.add("{error(F64(counted), truth)}\n")
      if (counted - truth).abs() > most {
        (most, worst) = ((counted - truth).abs(), @worst_model(start, end))
      }
    }
  }

  text + worst
}

fn Session.worst_model(self, start: Int, end: Int) -> Text {
  var dives = 0, passes = 0, see = List<Text>()
  for second in start..end {
    dives += @clip[second].false_dives
    passes += @clip[second].passes
    if @moments.has(second) { see.push(at(second)) }
  }

  "  Worst: {at(start)}-{at(end)}, with {dives.with_noun("false dive")} and "
    + "{passes.with_noun("pass", "passes")} behind."
    + if see.is_empty() { "\n" } else { " See {see.join(", ")}.\n" }
}

fn Session.model(self, answers: Str) -> Text {
  var text = "Roost counting practice: scores\n{answers.lines()[1]}\n\n{answers.lines()[3]}\n\n"
  text.add(@group_model())
  off = @counters.map(counter => (counter.total() - @truth(0, @clip.size)).abs())
  for size in Set.of(off).keys().sorted() {
    for index, counter in @counters {
      if off[index] != size { continue }
      text.add("\n{1 + off.count(other => other < size)}. {@counter_model(counter)}")
    }
  }

  text
}

test "the report is what a slow model gives" (_run: u8) {
  session = draw_session()
  answers = made_up(session.clip, session.moments)
  sheet = sheet_reader.parse(answers)
  expect score_report.text(counts.parse(session.csv(), sheet.totals.length), sheet)
    == session.model(answers)
}
