// Answer sheets that the program is known to print, and made-up ones for the tests of scoring.
import ./timing { clock }

// What `--birds 12 --difficulty expert` prints.
pub const twelve_birds = """
  Roost counting practice: answer sheet
  --birds 12 --chimney school --difficulty expert --seed 1

  True count: 12 swifts in 0:17
  Busiest second: 5 in (limit 25). Not counted: 6 false dives and 4 passes behind.

  Most confusing moments
  1. 0:06  10 reached the rim, 5 went in: 3 false dives, 2 passes behind, 4 bunched entries.
  2. 0:09  4 reached the rim, 3 went in: 1 false dive, 3 bunched entries.
  3. 0:08  3 reached the rim, 1 went in: 1 false dive, 1 pass behind.
  4. 0:10  1 reached the rim, 0 went in: 1 pass behind.
  5. 0:13  1 reached the rim, 0 went in: 1 false dive.

  Second by second. Inside and In air are as of the second's end.
    Time  Entries  False dives  Passes   Inside   In air
    0:00        0            0       0        0       12
    0:01        0            0       0        0       12
    0:02        0            0       0        0       12
    0:03        0            0       0        0       12
    0:04        0            0       0        0       12
    0:05        0            0       0        0       12
    0:06        5            3       2        5        7  #####
    0:07        0            0       0        5        7
    0:08        1            1       1        6        6  #
    0:09        3            1       0        9        3  ###
    0:10        0            0       1        9        3
    0:11        2            0       0       11        1  ##
    0:12        0            0       0       11        1
    0:13        0            1       0       11        1
    0:14        0            0       0       11        1
    0:15        1            0       0       12        0  #
    0:16        0            0       0       12        0

  """

// What `--birds 1 --length 0:20` prints.
pub const one_bird = """
  Roost counting practice: answer sheet
  --birds 1 --chimney school --difficulty medium --seed 1 --length 0:20

  True count: 1 swift in 0:20
  Busiest second: 1 in (limit 8). Not counted: 1 false dive and 1 pass behind.

  Most confusing moments
  1. 0:06  1 reached the rim, 0 went in: 1 pass behind.
  2. 0:13  1 reached the rim, 0 went in: 1 false dive.

  Second by second. Inside and In air are as of the second's end.
    Time  Entries  False dives  Passes   Inside   In air
    0:00        0            0       0        0        1
    0:01        0            0       0        0        1
    0:02        0            0       0        0        1
    0:03        0            0       0        0        1
    0:04        0            0       0        0        1
    0:05        0            0       0        0        1
    0:06        0            0       1        0        1
    0:07        0            0       0        0        1
    0:08        0            0       0        0        1
    0:09        0            0       0        0        1
    0:10        0            0       0        0        1
    0:11        0            0       0        0        1
    0:12        0            0       0        0        1
    0:13        0            1       0        0        1
    0:14        0            0       0        0        1
    0:15        0            0       0        0        1
    0:16        1            0       0        1        0  #
    0:17        0            0       0        1        0
    0:18        0            0       0        1        0
    0:19        0            0       0        1        0

  """

// What `--birds 300 --chimney mill --difficulty expert --seed -5 --length 0:20` prints.
pub const nearly_full = """
  Roost counting practice: answer sheet
  --birds 300 --chimney mill --difficulty expert --seed -5 --length 0:20

  True count: 300 swifts in 0:20
  Busiest second: 25 in (limit 25). Not counted: 135 false dives and 90 passes behind.

  Most confusing moments
  1. 0:13  64 reached the rim, 25 went in: 26 false dives, 13 passes behind, 25 bunched entries.
  2. 0:10  57 reached the rim, 25 went in: 24 false dives, 8 passes behind, 25 bunched entries.
  3. 0:09  55 reached the rim, 25 went in: 18 false dives, 12 passes behind, 25 bunched entries.
  4. 0:07  50 reached the rim, 25 went in: 14 false dives, 11 passes behind, 25 bunched entries.
  5. 0:12  48 reached the rim, 25 went in: 13 false dives, 10 passes behind, 25 bunched entries.

  Second by second. Inside and In air are as of the second's end.
    Time  Entries  False dives  Passes   Inside   In air
    0:00        0            0       0        0      300
    0:01        0            0       0        0      300
    0:02        0            0       0        0      300
    0:03        0            0       0        0      300
    0:04        0            0       0        0      300
    0:05        0            0       0        0      300
    0:06       19           10       5       19      281  ###################
    0:07       25           14      11       44      256  #########################
    0:08       21            5       6       65      235  #####################
    0:09       25           18      12       90      210  #########################
    0:10       25           24       8      115      185  #########################
    0:11       25            2       7      140      160  #########################
    0:12       25           13      10      165      135  #########################
    0:13       25           26      13      190      110  #########################
    0:14       13           11      10      203       97  #############
    0:15       25            6       3      228       72  #########################
    0:16       25            6       5      253       47  #########################
    0:17       25            0       0      278       22  #########################
    0:18       22            0       0      300        0  ######################
    0:19        0            0       0      300        0

  """

// What `--birds 30 --chimney house --difficulty easy --seed 9 --length 0:40` prints.
pub const thirty_birds = """
  Roost counting practice: answer sheet
  --birds 30 --chimney house --difficulty easy --seed 9 --length 0:40

  True count: 30 swifts in 0:40
  Busiest second: 3 in (limit 3). Not counted: 3 false dives and 2 passes behind.

  Most confusing moments
  1. 0:23  3 reached the rim, 2 went in: 1 pass behind.
  2. 0:09  1 reached the rim, 0 went in: 1 pass behind.
  3. 0:11  2 reached the rim, 1 went in: 1 false dive.
  4. 0:26  2 reached the rim, 1 went in: 1 false dive.
  5. 0:07  1 reached the rim, 0 went in: 1 false dive.

  Second by second. Inside and In air are as of the second's end.
    Time  Entries  False dives  Passes   Inside   In air
    0:00        0            0       0        0       30
    0:01        0            0       0        0       30
    0:02        0            0       0        0       30
    0:03        0            0       0        0       30
    0:04        0            0       0        0       30
    0:05        0            0       0        0       30
    0:06        1            0       0        1       29  #
    0:07        0            1       0        1       29
    0:08        2            0       0        3       27  ##
    0:09        0            0       1        3       27
    0:10        3            0       0        6       24  ###
    0:11        1            1       0        7       23  #
    0:12        1            0       0        8       22  #
    0:13        2            0       0       10       20  ##
    0:14        2            0       0       12       18  ##
    0:15        1            0       0       13       17  #
    0:16        0            0       0       13       17
    0:17        0            0       0       13       17
    0:18        0            0       0       13       17
    0:19        0            0       0       13       17
    0:20        0            0       0       13       17
    0:21        0            0       0       13       17
    0:22        2            0       0       15       15  ##
    0:23        2            0       1       17       13  ##
    0:24        2            0       0       19       11  ##
    0:25        1            0       0       20       10  #
    0:26        1            1       0       21        9  #
    0:27        1            0       0       22        8  #
    0:28        2            0       0       24        6  ##
    0:29        1            0       0       25        5  #
    0:30        0            0       0       25        5
    0:31        0            0       0       25        5
    0:32        0            0       0       25        5
    0:33        0            0       0       25        5
    0:34        2            0       0       27        3  ##
    0:35        1            0       0       28        2  #
    0:36        2            0       0       30        0  ##
    0:37        0            0       0       30        0
    0:38        0            0       0       30        0
    0:39        0            0       0       30        0

  """

// What happens in one second of a made-up clip.
pub data Dives { entries: u8, false_dives: u8, passes: u8 }

// Returns a sheet for a clip that needn't be flown, with these seconds as its confusing moments.
pub fn made_up(seconds: [Dives], moments: [Int]) -> Text {
  birds = seconds.sum(second => Int(second.entries))
  busiest = seconds.map(second => second.entries).max() else panic("a clip is never empty")
  dives = seconds.sum(second => Int(second.false_dives)).with_noun("false dive")
  passes = seconds.sum(second => Int(second.passes)).with_noun("pass", "passes")
  var text = "Roost counting practice: answer sheet\n"
  text.add("--birds {birds} --chimney mill --difficulty expert --seed -7\n\n")
  text.add("True count: {birds.with_noun("swift")} in {clock(seconds.size)}\n")
  text.add("Busiest second: {busiest} in (limit 25). Not counted: {dives} and {passes} behind.\n")
  text.add("\nMost confusing moments\n")
  for index, at in moments {
    reached = Int(seconds[at].entries) + seconds[at].false_dives + seconds[at].passes
    text.add("{index + 1}. {clock(at)}  {reached} reached the rim, ")
    text.add("{seconds[at].entries} went in: 2 bunched entries.\n")
  }

  text.add("\nSecond by second. Inside and In air are as of the second's end.\n")
  text.add("  Time  Entries  False dives  Passes   Inside   In air\n")
  var inside = 0
  for at, second in seconds {
    inside += second.entries
    text.add("{clock(at)} {second.entries} {second.false_dives} {second.passes} ")
    text.add("{inside} {birds - inside} {"#".repeat(second.entries)}\n")
  }

  text
}
