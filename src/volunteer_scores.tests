import ./sample_sheets { twelve_birds }

fn scores_for(csv: Str) -> List<Score> {
  closest_first(counts.parse(csv, 17).volunteers, sheet_reader.parse(twelve_birds))
}

fn stretch(start: Size, end: Size, counted: Clicks, truth: Birds) -> Stretch {
  Stretch { start, end, tally: Tally { counted, truth } }
}

test "a reading covers the seconds before its time, and a blank joins two stretches" {
  score = scores_for("name,0:06,0:07,0:09,0:10,end\nSam,0,7,,10,13")[0]
  expect score.total == Tally { counted: 13, truth: 12 }
  expect score.stretches
    == [stretch(0, 6, 0, 0), stretch(6, 7, 7, 5), stretch(7, 10, 3, 4), stretch(10, 17, 3, 3)]
}

test "the worst stretch is the earliest of a tie, and has only its own feints and moments" {
  worst = scores_for("name,0:08,0:10,0:13,end\nSam,5,7,11,12")[0].worst
  expect worst
    == Worst { stretch: stretch(8, 10, 2, 4), false_dives: 2, passes: 1, moments: [8, 9] }
}

test "an exact total has a worst stretch only if its errors cancel out" {
  ranked = scores_for("name,0:07,end\nAnn,5,12\nBo,4,12")
  expect ranked.map(score => score.worst?.stretch) == [none, stretch(0, 7, 4, 5)]
}

test "ties share a rank and keep the file's order, whether they're over or under" {
  ranked = scores_for("name,end\nZed,14\nYo,11\nAl,10\nXi,13\nBo,0\nCy,14")
  expect ranked.map(score => "{score.rank_among(ranked)} {score.name}")
    == ["1 Yo", "1 Xi", "3 Zed", "3 Al", "3 Cy", "6 Bo"]
}
