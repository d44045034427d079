// Answer sheets for the tests of scoring.
import ./timing { clock }

// What `--birds 12 --difficulty expert` prints.
pub const twelve_birds = """
  Roost counting practice: answer sheet
  --birds 12 --chimney school --difficulty expert --seed 1

  True count: 12 swifts in 0:17
  Busiest second: 5 in (limit 25). Not counted: 6 false dives and 4 passes behind.

  Most confusing moments
  1. 0:06  10 reached the rim, 5 went in: 3 false dives, 2 passes behind, 4 bunched entries.
  2. 0:09  4 reached the rim, 3 went in: 1 false dive, 3 bunched entries.
  3. 0:08  3 reached the rim, 1 went in: 1 false dive, 1 pass behind.
  4. 0:10  1 reached the rim, 0 went in: 1 pass behind.
  5. 0:13  1 reached the rim, 0 went in: 1 false dive.

  Second by second. Inside and In air are as of the second's end.
    Time  Entries  False dives  Passes   Inside   In air
    0:00        0            0       0        0       12
    0:01        0            0       0        0       12
    0:02        0            0       0        0       12
    0:03        0            0       0        0       12
    0:04        0            0       0        0       12
    0:05        0            0       0        0       12
    0:06        5            3       2        5        7  #####
    0:07        0            0       0        5        7
    0:08        1            1       1        6        6  #
    0:09        3            1       0        9        3  ###
    0:10        0            0       1        9        3
    0:11        2            0       0       11        1  ##
    0:12        0            0       0       11        1
    0:13        0            1       0       11        1
    0:14        0            0       0       11        1
    0:15        1            0       0       12        0  #
    0:16        0            0       0       12        0

  """

// What happens in one second of a made-up clip.
pub data Dives { entries: u8, false_dives: u8, passes: u8 }

// Returns a sheet for a clip that needn't be flown, with these seconds as its confusing moments.
pub fn made_up(seconds: [Dives], moments: [Int]) -> Text {
  birds = seconds.sum(second => Int(second.entries))
  busiest = seconds.map(second => second.entries).max() else panic("a clip is never empty")
  dives = seconds.sum(second => Int(second.false_dives)).with_noun("false dive")
  passes = seconds.sum(second => Int(second.passes)).with_noun("pass", "passes")
  var text = "Roost counting practice: answer sheet\n"
  text.add("--birds {birds} --chimney mill --difficulty expert --seed -7\n\n")
  text.add("True count: {birds.with_noun("swift")} in {clock(seconds.size)}\n")
  text.add("Busiest second: {busiest} in (limit 25). Not counted: {dives} and {passes} behind.\n")
  text.add("\nMost confusing moments\n")
  for index, at in moments {
    reached = Int(seconds[at].entries) + seconds[at].false_dives + seconds[at].passes
    text.add("{index + 1}. {clock(at)}  {reached} reached the rim, ")
    text.add("{seconds[at].entries} went in: 2 bunched entries.\n")
  }

  text.add("\nSecond by second. Inside and In air are as of the second's end.\n")
  text.add("  Time  Entries  False dives  Passes   Inside   In air\n")
  var inside = 0
  for at, second in seconds {
    inside += second.entries
    text.add("{clock(at)} {second.entries} {second.false_dives} {second.passes} ")
    text.add("{inside} {birds - inside} {"#".repeat(second.entries)}\n")
  }

  text
}
