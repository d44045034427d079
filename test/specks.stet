// Counts the swifts in the saved frames from their pixels alone, and sets that count beside the
// answer sheet's. It shares no code with the program.
import error
import exec
import io

const width = 640
const header_size = "P6\n640 360\n255\n".size

// Only the rows above the rim are looked at, which leaves out the clock.
const sky_rows = 312

// Pixels this close together belong to one speck, since the rim can cut a bird's wings apart.
const widest_gap = 3

// This few birds are all clear of each other at some point in each second of the clip.
const few_birds = 4

fn read_frame(frame: Int) -> List<u8> { io.read("clip/frames/{frame.zero_pad(6)}.ppm") }

// Returns how many separate patches of the sky differ from the empty sky.
fn count_specks(frame: [u8], empty: [u8]) -> Int {
  var marked = Set<Int>(), specks = 0
  for at in 0..3 * width * sky_rows {
    if frame[header_size + at] != empty[header_size + at] { marked.add(at / 3) }
  }

  for first in marked.keys() {
    if not marked.swap_remove(first) { continue }
    specks += 1
    var pending: List<Int> = [first]
    while pending.pop() is some(pixel) {
      for down in -widest_gap..=widest_gap {
        for across in -widest_gap..=widest_gap {
          near = pixel + down * width + across
          if marked.swap_remove(near) { pending.push(near) }
        }
      }
    }
  }

  specks
}

// Returns the sheet's "In air" column.
fn read_in_air() -> List<Int> {
  sheet = io.read_text("clip/answers.txt")
  (_, some(rows)) = sheet.cut_text("In air\n") else panic("the sheet has a table")
  rows.lines().map(row => row.words().get(5)?.to_int() else panic("a row has six cells"))
}

fn main() {
  program = Env.get("PROGRAM") else panic("stet test sets PROGRAM")
  _ = exec.output("{program} --birds 200 --difficulty hard --out clip", timeout: 5m)
  rows = read_in_air()
  if rows.first() != 200 {
    fail error.other("the sheet doesn't begin with 200 in the air")
  }

  empty = read_frame(25 * rows.size - 1)
  for second, in_air in rows {
    // In a full funnel, birds overlap so much that there's only about one speck for every two.
    specks = count_specks(read_frame(25 * second + 24), empty)
    if specks < in_air / 3 or specks > in_air {
      fail error.other("second {second} ends with {specks} specks, for {in_air} birds in the air")
    }

    if in_air > few_birds { continue }
    counts = List.filled_by(25, frame => count_specks(read_frame(25 * second + frame), empty))
    if not counts.has(in_air) {
      fail error.other("no frame of second {second} shows its {in_air} birds in the air")
    }
  }
}
