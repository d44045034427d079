import ./sample_sheets { Dives, made_up, twelve_birds }

fn report(csv: Str, answers: Str) -> Text {
  sheet = sheet_reader.parse(answers)
  text(counts.parse(csv, sheet.totals.length), sheet)
}

test "blanks, ties and a stretch that nobody has are reported word for word" {
  csv = "\u{feff}Name,00:06,0:07,0:09,0:10,End\r\n\"Lee, Sam\",0,7,,10,12\r\n,,,,,\r\n"
    + "Zoë , 0 ,5,6,,12\r\nKit,,4,,,11\r\n\r\nMo,1,5,6,,14\r\n"
  expected = """
    Roost counting practice: scores
    --birds 12 --chimney school --difficulty expert --seed 1

    True count: 12 swifts in 0:17

    Group of 4: median 12, exact. Within 10%: 3.
      0:00-0:06  median of 3: 0, true 0: exact
      0:06-0:07  median of 3: 5, true 5: exact
      0:07-0:09  median of 2: 1, true 1: exact
      0:10-0:17  median of 1: 2, true 3: 1 under

    1. Lee, Sam: counted 12, exact
      0:00-0:06  counted 0, true 0: exact
      0:06-0:07  counted 7, true 5: 2 over
      0:07-0:10  counted 3, true 4: 1 under
      0:10-0:17  counted 2, true 3: 1 under
      Worst: 0:06-0:07, with 3 false dives and 2 passes behind. See 0:06.

    1. Zoë: counted 12, exact
      0:00-0:06  counted 0, true 0: exact
      0:06-0:07  counted 5, true 5: exact
      0:07-0:09  counted 1, true 1: exact
      0:09-0:17  counted 6, true 6: exact

    3. Kit: counted 11, 1 under (8.3%)
      0:00-0:07  counted 4, true 5: 1 under
      0:07-0:17  counted 7, true 7: exact
      Worst: 0:00-0:07, with 3 false dives and 2 passes behind. See 0:06.

    4. Mo: counted 14, 2 over (16.7%)
      0:00-0:06  counted 1, true 0: 1 over
      0:06-0:07  counted 4, true 5: 1 under
      0:07-0:09  counted 1, true 1: exact
      0:09-0:17  counted 8, true 6: 2 over
      Worst: 0:09-0:17, with 2 false dives and 1 pass behind. See 0:09, 0:10, 0:13.
    """
  expect report(csv, twelve_birds) == "{expected}\n"
}

test "only the feints have commas, and a worst stretch with no moment has no See" {
  answers = made_up(List.filled(1000, Dives { entries: 2, false_dives: 2, passes: 1 }), [999])
  expect report("name,16:39,end\nAnn,99998,99999\nBo,0,0\n", answers).lines()[3..] == [
    "True count: 2,000 swifts in 16:40",
    "",
    "Group of 2: median 49999.5, 47999.5 over (2400.0%). Within 10%: 0.",
    "  0:00-16:39  median of 2: 49999, true 1998: 48001 over",
    "  16:39-16:40  median of 2: 0.5, true 2: 1.5 under",
    "",
    "1. Bo: counted 0, 2000 under (100.0%)",
    "  0:00-16:39  counted 0, true 1998: 1998 under",
    "  16:39-16:40  counted 0, true 2: 2 under",
    "  Worst: 0:00-16:39, with 1,998 false dives and 999 passes behind.",
    "",
    "2. Ann: counted 99999, 97999 over (4900.0%)",
    "  0:00-16:39  counted 99998, true 1998: 98000 over",
    "  16:39-16:40  counted 1, true 2: 1 under",
    "  Worst: 0:00-16:39, with 1,998 false dives and 999 passes behind.",
  ]
}

test "within 10% goes by the error before it's rounded" {
  answers = made_up(List.filled(500, Dives { entries: 20, false_dives: 0, passes: 0 }), [])
  printed = report("name,end\nA,8999\nB,9000\nC,11000\nD,11001\n", answers)
  expect printed.count("(10.0%)") == 4 and printed.contains("Within 10%: 2.")
}

test "a percentage has one decimal, and its halves are rounded up" {
  expect total_error(375, 200) == "12.5 under (6.3%)"
  expect total_error(2 * 2001, 2000) == "1 over (0.1%)"
  expect total_error(2 * 2000, 2001) == "1 under (0.0%)"
  expect total_error(1, 1) == "0.5 under (50.0%)"
}
