import sim

// Each volunteer's name, and the time and total of each reading, for a clip of 41 seconds.
fn summary(contents: [u8]) -> List<(Text, List<(Int, Int)>)> {
  parse(contents, 41).volunteers.map(volunteer => {
    (volunteer.name, volunteer.readings.map(reading => (Int(reading.time), Int(reading.total))))
  })
}

fn refusal(contents: [u8]) -> Text {
  _ = parse(contents, 41) catch e { return e.message() }
  "accepted"
}

test "the same counts are read however a spreadsheet has written them" {
  text = each(
    "name,0:15,0:30,end\nBo,70,150,171\nAnn,88,,204\n",
    "\u{feff}NAME,00:15,00:30,End\r\nBo,70,150,171\r\nAnn,88,,204",
    "\u{feff}\"name\",\"0:15\",0:30,\"end\"\n\"Bo\",\"70\",150,171\nAnn,88,\"\",\"204\"\r\n",
    "\u{feff} \"name\" , 0:15 ,\t0:30,end \n \" Bo \" ,70\u{a0},150,171\nAnn, 88 , ,204\n",
    "\n,,,\n  \nname,0:15,0:30,end\n,\nBo,70,150,171\n\"\", ,,,,,\r\n\r\nAnn,88,,204\n\n,,,",
    "name,0:15,0:30,end\nBo,070,150,171\nAnn,88,,0000000000000000000000204\n",
  )
  expect parse(text, 41).times == [15, 30, 41]
  expect summary(text) == [("Bo", [(15, 70), (30, 150), (41, 171)]), ("Ann", [(15, 88), (41, 204)])]
}

test "a no-break space beside a quoted cell is dropped, and one inside a name is kept" {
  heading = "\u{a0}\"name\",\"end\"\u{a0}\n"
  rows = "\"Ann\u{a0}Lee\"\u{a0},204\n \u{a0}\"Bo,\tJr.\",\u{2003}\"190\"\u{a0} \n"
  expect summary(heading + rows) == [("Ann\u{a0}Lee", [(41, 204)]), ("Bo,\tJr.", [(41, 190)])]
  expect refusal("name,end\n\"Bo\"\u{a0},190\n\"Ann\"\u{a0}Lee,204\n")
    == "line 3: there's text after a cell's closing quote"
}

// Unicode's spaces, other than its line breaks.
const spaces = "\t \u{a0}\u{1680}\u{2000}\u{2001}\u{2002}\u{2003}\u{2004}\u{2005}\u{2006}\u{2007}"
  + "\u{2008}\u{2009}\u{200a}\u{202f}\u{205f}\u{3000}"

// Returns up to two spaces of any kinds.
fn draw_spaces() -> Text {
  List.filled_by(Sim.below(3), _ => "{sim.one_of(spaces.char_list())}").join("")
}

// Returns a name with spaces, commas and quotes in any order in its middle.
fn draw_name(number: Int) -> Text {
  middle = List.filled_by(Sim.below(4), _ => draw_spaces() + sim.one_of(["", "ë", ",", "\""]))
  "A{middle.join("")}{number}"
}

// Writes a cell with any spaces around its text, and around its quotes if it has them.
fn draw_cell(text: Str) -> Text {
  padded = draw_spaces() + text + draw_spaces()
  if not text.has(',') and not text.has('"') and Sim.below(2) == 0 { return padded }
  "{draw_spaces()}\"{padded.replace("\"", "\"\"")}\"{draw_spaces()}"
}

test "any spaces around any cell are dropped, quoted or not, and none inside a name" (_run: u16) {
  names = List.filled_by(3, draw_name)
  var lines: List<Text> = [["name", "0:15", "end"].map(draw_cell).join(",")]
  for name in names { lines.push([name[..], "", "7"].map(draw_cell).join(",")) }
  text = sim.one_of(["", "\u{feff}"]) + lines.join(sim.one_of(["\n", "\r\n"]))
  readings: List<(Int, Int)> = [(41, 7)]
  expect summary(text) == names.map(name => (name, readings))
}

test "a bad row is refused in the same words, whichever space is beside its quotes" {
  row = each(
    `"Ann"_"Lee",1`,
    `"Ann"_Lee,1`,
    `Ann_"Lee",1`,
    `_"Ann,1`,
    `Ann,_"1"_,_""_`,
    "_\"Ann_\n_\"\"Lee\"_,_\"1\"",
    "\"Ann\"_\u{2028},1",
  )
  plain = refusal("name,end\n{row.replace("_", " ")}\n")
  expect plain.starts_with("line 2: ")
  for space in spaces.chars {
    expect refusal("name,end\n{row.replace("_", "{space}")}\n") == plain
  }
}

test "the ends of each range are accepted" {
  expect summary("name,0:01,0:02,0:40,end\nA,0,0,99999,99999\n")
    == [("A", [(1, 0), (2, 0), (40, 99_999), (41, 99_999)])]
  expect parse("name,9:59,10:00,99:59,end\nA,,,,0\n", 7000).times == [599, 600, 5999, 7000]
}

test "a name may have commas, quotes and accents, or differ from another only in case" {
  text = "name,end\n\"Lee, \"\"Sam\"\"\",1\nZoë,1\nzoë,1\nname,1\n#1,1\n"
  expect summary(text).map(volunteer => volunteer.0) == ["Lee, \"Sam\"", "Zoë", "zoë", "name", "#1"]
}

test "a bad heading is refused, with its line and the reason" {
  (heading, reason) = each(
    ("name", "the heading has to be name, any times, and then end"),
    ("who,end", "the heading has to be name, any times, and then end"),
    ("name,0:15", "the heading has to be name, any times, and then end"),
    ("name,end,", "the heading has to be name, any times, and then end"),
    ("name,,end", "the time in column 2 isn't m:ss or mm:ss"),
    ("name,0:10,15,end", "the time in column 3 isn't m:ss or mm:ss"),
    ("name,000:15,end", "the time in column 2 isn't m:ss or mm:ss"),
    ("name,0:15:00,end", "the time in column 2 isn't m:ss or mm:ss"),
    ("name,0:00,end", "0:00 isn't after 0:00"),
    ("name,0:15,00:15,end", "0:15 isn't after 0:15"),
    ("name,0:30,0:15,end", "0:15 isn't after 0:30"),
    ("name,0:41,end", "0:41 isn't before the clip's end, which is 0:41"),
  )
  expect refusal("\n{heading}\nBo,1\n") == "line 2: {reason}"
}

test "the first bad row is refused, with its line and the reason" {
  (row, reason) = each(
    ("Bo,1,2", "it has 3 cells, and the heading has 4"),
    ("Bo,1,2,3,", "it has 5 cells, and the heading has 4"),
    (" ,1,2,3", "the name is empty"),
    ("\"Bo\r\nLee\",1,2,3", "the name has more than one line"),
    ("\"Bo\rLee\",1,2,3", "the name has more than one line"),
    ("\"Bo\n\",1,2,3", "the name has more than one line"),
    ("Bo\u{2028}Lee,1,2,3", "the name has more than one line"),
    ("\"\u{1b}Bo\nLee\",1,2,3", "the name has more than one line"),
    ("\" Ann\",1,2,3", "an earlier row has the same name"),
    ("Bo,1,2, ", "the reading at the end is blank"),
    ("Bo,,,", "the reading at the end is blank"),
    ("Bo,1,2,100000", "the reading at the end isn't digits, from 0 to 99999"),
    ("Bo,1,2,99999999999999999999", "the reading at the end isn't digits, from 0 to 99999"),
    ("Bo,1,2,\"1,200\"", "the reading at the end isn't digits, from 0 to 99999"),
    ("Bo,-0,2,3", "the reading at 0:15 isn't digits, from 0 to 99999"),
    ("Bo,1,+2,3", "the reading at 0:30 isn't digits, from 0 to 99999"),
    ("Bo,1,2.0,3", "the reading at 0:30 isn't digits, from 0 to 99999"),
    ("Bo,2,1,3", "the reading at 0:30 is less than the one before it"),
    ("Bo,6,,5", "the reading at the end is less than the one before it"),
  )
  later = each("", "Ann,1,2,3\n", "\"Cy,1,2,3\n")
  expect refusal("name,0:15,0:30,end\r\nAnn,1,2,3\r\n\r\n,,,\r\n{row}\r\n{later}")
    == "line 5: {reason}"
}

test "a name is refused for any control character but a tab, wherever it is, and for no other" {
  for code in 0..0x2100 {
    c = Char.of(u32(code)) else panic("these are all characters")
    expected = match code {
      0x0a..=0x0d | 0x85 | 0x2028 | 0x2029 => "line 2: the name has more than one line"
      0x00..=0x08 | 0x0e..=0x1f | 0x7f..=0x9f => "line 2: the name has a control character"
      else => "accepted"
    }

    for name in ["{c}Ann", "A{c}nn", "Ann{c}"] {
      expect refusal("name,end\n\"{name.replace("\"", "\"\"")}\",1\n") == expected
      if c is not '"' | ',' | '\n' | '\r' { expect refusal("name,end\n{name},1\n") == expected }
    }
  }
}

test "a row that isn't CSV is refused at the line where it begins" {
  row = each("\"Bo,1", "\"Bo\"x,1", "B\"o,1", "Bo\r,1")
  later = each("", "\n", "\nCy,1\n", "\nCy,1\n\"Di\",1\n")
  expect refusal("name,end\nAnn,1\n\n{row}{later}").starts_with("line 4: ")
}

test "a line that isn't UTF-8 is refused, unless an earlier one is bad" {
  expect refusal(concat(["name,end\nAnn,1\nZo", [0xeb], ",1\n"])).starts_with("line 3: ")
  expect refusal(concat(["name,end\n\"Zo", [0xeb], "\"\u{a0},1\n"]))
    == refusal(concat(["name,end\n\"Zo", [0xeb], "\" ,1\n"]))
  expect refusal(concat(["name,end\nAnn,x\nZo", [0xeb], ",1\n"])).starts_with("line 2: ")
}

test "counts with nobody in them are refused" {
  expect refusal(each("", "\u{feff}", "\n,,\n")) == "there's no heading"
  expect refusal("name,end\n,\n") == "there are no volunteers"
}
