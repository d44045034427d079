import ./sample_flights { flown }
import ./sample_sheets { Dives, made_up, twelve_birds }
import ./true_counts

test "a sheet reads back as the clip that was flown" {
  (flock_size, difficulty, seed) = each(
    (1, Difficulty.easy, 1),
    (2, :medium, -3),
    (40, Difficulty.hard, Int.min_value()),
    (90, :expert, 5),
  )
  played = flown(flock_size, :house, difficulty, seed)
  seconds = true_counts.seconds(played)
  text = sheet_writer.text(played)

  sheet = parse(text)
  expect sheet.options == text.lines()[1] and sheet.headline == text.lines()[3]
  expect sheet.totals.flock_size == flock_size and sheet.rows.size == seconds.size
  for at, row in sheet.rows {
    expect row.entries == seconds[at].count.entries
    expect row.false_dives == seconds[at].distractions.false_dives
    expect row.passes == seconds[at].distractions.passes
  }

  expect sheet.moments
    == true_counts.confusing_moments(seconds).map(moment => moment.number).sorted()
}

test "a sheet serves after an editor or an e-mail has changed its line breaks and spaces" {
  text = each(
    "\u{feff}" + twelve_birds.replace("\n", "\r\n"),
    twelve_birds.replace("\n", " \n"),
    twelve_birds.replace("  ", "\t"),
    twelve_birds + "\n\n",
    "{twelve_birds.trim_end()}",
  )
  expect parse(text) == parse(twelve_birds)
}

test "a sheet of over 100 minutes and over 10,000 birds serves" {
  sheet = parse(made_up(List.filled(6100, Dives { entries: 2, false_dives: 1, passes: 3 }), [6050]))
  expect sheet.moments == [6050]
  expect sheet.totals
    == Totals { flock_size: 12_200, length: 6100, busiest: 2, false_dives: 6100, passes: 18_300 }
}

test "a sheet serves if its options end with its length" {
  plain = made_up(List.filled(75, Dives { entries: 1, false_dives: 0, passes: 0 }), [])
  sheet = parse(plain.replace("--seed -7", "--seed -7 --length 1:15"))
  expect sheet.options == "--birds 75 --chimney mill --difficulty expert --seed -7 --length 1:15"
  expect sheet.totals == parse(plain).totals
}

test "a sheet that's cut short anywhere is refused" {
  for size in 0..twelve_birds.trim_end().size { expect parse(twelve_birds[..size]) fails _ }
}

test "a sheet that lacks a second, or has one twice, is refused" {
  second = each(0..17)
  row = twelve_birds.lines()[15 + second]
  expect parse(twelve_birds.replace("{row}\n", "")) fails BadSheet.lacks_second(second)
  expect parse(twelve_birds.replace(row, "{row}\n{row}")) fails BadSheet.wrong_row(second)
}

test "a change to any digit in the table is refused" {
  start = twelve_birds.cut_text("  0:00").0.size
  for at in start..twelve_birds.size {
    digit = twelve_birds[at].to_digit(10) else continue
    expect parse("{twelve_birds[..at]}{(digit + 1) % 10}{twelve_birds[at + 1..]}") fails _
  }
}

test "a sheet that disagrees with itself is refused, with the reason" {
  (from, to, reason) = each(
    ("--birds 12", "--birds 13", "the sheet's totals disagree with its table"),
    ("--seed 1", "--seed 1 --length 0:16", "the sheet's totals disagree with its table"),
    ("--seed 1", "--seed 1 --length 1:17", "the sheet's totals disagree with its table"),
    ("--seed 1", "--seed 1 --length", "line 2 isn't what an answer sheet has there"),
    ("--seed 1", "--seed 1 --length 17", "line 2 isn't what an answer sheet has there"),
    ("--seed 1", "--seed 1 --length 0:17 x", "line 2 isn't what an answer sheet has there"),
    ("--seed 1", "--seed 1 --size 0:17", "line 2 isn't what an answer sheet has there"),
    ("12 swifts", "13 swifts", "Entries, Inside and In air don't add up at 0:00"),
    ("in 0:17", "in 0:16", "the sheet's totals disagree with its table"),
    ("in 0:17", "in 0:18", "the sheet lacks the second 0:17"),
    ("second: 5", "second: 4", "the sheet's totals disagree with its table"),
    ("second: 5", "second: 6", "the sheet's totals disagree with its table"),
    ("6 false", "7 false", "the sheet's totals disagree with its table"),
    ("4 passes", "3 passes", "the sheet's totals disagree with its table"),
    ("9        3  ###", "9        4  ###", "Entries, Inside and In air don't add up at 0:09"),
    ("9        3  ###", "8        4  ###", "Entries, Inside and In air don't add up at 0:09"),
    ("5. 0:13", "5. 0:17", "the confusing moment at 0:17 disagrees with the table"),
    ("5. 0:13", "5. 0:12", "the confusing moment at 0:12 disagrees with the table"),
    ("5. 0:13", "5. 0:10", "the confusing moment at 0:10 disagrees with the table"),
    ("5 went in", "6 went in", "the confusing moment at 0:06 disagrees with the table"),
    ("5. 0:13", "6. 0:13", "line 12 isn't what an answer sheet has there"),
    ("school", "barn", "line 2 isn't what an answer sheet has there"),
    ("12 swifts", "0 swifts", "line 4 isn't what an answer sheet has there"),
    ("12 swifts", "1,2 swifts", "line 4 isn't what an answer sheet has there"),
    ("12 swifts", "{1 << 62} swifts", "line 4 isn't what an answer sheet has there"),
    ("False dives  Passes", "Passes  False dives", "line 15 isn't what an answer sheet has there"),
    ("answer sheet", "scores", "it isn't an answer sheet"),
  )
  _ = parse(twelve_birds.replace(from, to)) catch e {
    expect e.message() == reason
    return
  }

  panic("it was accepted")
}

test "a sheet that ends with birds in the air is refused, even if its length is mended to match" {
  cut = twelve_birds.cut_text("  0:15").0.replace("in 0:17", "in 0:15")
  expect parse(cut) fails BadSheet.wrong_totals
}

test "an empty file and a picture aren't answer sheets" {
  expect parse("") fails BadSheet.not_a_sheet
  expect parse(concat(["P6\n1 1\n255\n", [255, 254, 0]])) fails BadSheet.not_a_sheet
}
