// A small clip for the tests of the command, and ways to look at what a run printed or saved.
import io
import server/scenarios { read_file, read_file_bytes }
import ../camera { Camera, Shot }
import ../flight { Setup }

pub const tiny_clip = "--birds 1 --size tiny --out clip"
pub const tiny_setup = Setup { flock_size: 1, chimney: :school, difficulty: :medium, seed: 1 }

// That clip lasts for 13 seconds.
pub const tiny_frame_count = 13 * 25

// Returns the numbers in each row of a sheet's table, after the time.
pub fn table_rows(printed: Str) -> List<List<Int>> {
  (_, some(rows)) = printed.cut_text("In air\n") else panic("the sheet has a table")
  rows.lines().map(line => line.words().filter_map(word => word.to_int()))
}

pub fn frame_path(frame: Int) -> Path { "clip/frames/{frame.zero_pad(6)}.ppm" }

pub fn frame_file(frame: Int) -> List<u8>? { read_file_bytes("{frame_path(frame)}") }

// Returns whether the folder has exactly the frames that its answer sheet describes.
pub fn is_whole_clip() -> Bool {
  printed = read_file("clip/answers.txt") else return false
  frames = 25 * table_rows(printed).size
  frame_file(frames) is none
    and List
      .filled_by(frames, frame => frame_file(frame)?.size)
      .all(size => size == 14 + 160 * 90 * 3)
}

// Checks that the folder has this clip's frames, byte for byte, and returns the clip.
pub fn expect_frames_of(setup: Setup) -> flight.Flight {
  lens = Camera(setup, :tiny)
  var frame = 0
  played = flight.play(setup, now => {
    expect frame_file(frame) == lens.draw(Shot { frame, birds: now.birds_in_air() }).ppm()
    frame += 1
  })

  expect frame_file(frame) is none
  played
}

// Returns each file in and below a folder, with its contents.
pub fn clip_files(name: Str) -> List<(Text, List<u8>)> {
  folder = io.Folder.open_to_read("./{name}")
  files = folder.walk("", _ => true).filter(entry => entry.stat.kind is :file)
  files.map(file => (file.name, folder.read(file.name)))
}
