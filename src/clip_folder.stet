// Saves a clip: its frames, and then its answer sheet.
import cores
import file_details
import io
import system { Disk }
import ./camera { Camera, Shot }
import ./flight { Flight, Setup }
import ./length { Length }
import ./picture { Resolution }
import ./poster
import ./sheet

// This many frames are drawn and saved side by side.
const batch_size = 32

// Sizes are shown in tenths of a gigabyte, which have this many bytes.
const tenth_bytes = 100_000_000

// A clip whose frames need more bytes than its disk has free.
pub data NoRoom { length: Length, needed: Int, free: Int }

// The free space is rounded down, so that it never seems to be enough.
pub NoRoom is Shown {
  fn text(self) -> LogLine {
    (needed, free) = (gigabytes(@needed.ceil_div(tenth_bytes)), gigabytes(@free / tenth_bytes))
    system.unquoted_line(
      "{@length} of frames need about {needed}, but only {free} is free on the disk"
    )
  }
}

fn gigabytes(tenths: Int) -> Text { "{tenths / 10}.{tenths % 10} GB" }

// Saves a clip in a folder that's new or empty, and returns how many frames it has. Frames left
// from another clip would be played as part of this one, and make its answers wrong.
pub fn save(path: Path, setup: Setup, resolution: Resolution) -> Int {
  // The answers are saved only when all the frames are, and they're the answers for those frames.
  claim before save_answers(_, played) {
    last save_frames returned filmed and identical(filmed, played)
  }

  claim before save_answers(_, played) {
    last check_frames(_, _, count) returned _ and count == played.roost.frame + 1
  }

  // The check is of the folder that the frames were saved in.
  claim before check_frames(_, checked, _) {
    last save_frames(filled, _, _) returned _ and identical(filled, checked)
  }

  // With a length, nothing is flown or saved if the disk says that it has no room for the pixels.
  claim before save_frames(_, flown, size) {
    if flown.length is some(length) {
      last Disk.free_space(_) returned answer
        and if answer is :ok(free) { 25 * length.seconds * 3 * size.width * size.height <= free }
    }
  }

  // Both folders are held open, since another clip could take their names during a long run.
  folder = io.Folder.open_or_create(path)
  if not folder.list_names().is_empty() { fail io.error(path, :not_empty) }

  if setup.length is some(length) { announce_or_refuse(folder, length, resolution) }

  // If two runs both found the folder empty, only one of them gets past this line.
  file_details.make_folder("{path}/frames", 0o777)
  frames = folder.subfolder("frames")

  played = save_frames(frames, setup, resolution)
  count = played.roost.frame + 1
  check_frames(folder, frames, count)
  save_answers(folder, played)
  count
}

// Says how large the frames will be, or fails if the folder's disk has no room for them. A disk
// that can't tell is taken to have room.
fn announce_or_refuse(folder: io.Folder, length: Length, resolution: Resolution) {
  needed = length.frames() * resolution.ppm_size()
  if Disk.free_space(folder.handle) is :ok(free) and needed > free {
    fail NoRoom { length, needed, free }
  }

  io.print_error("Saving {length} of frames, about {gigabytes(needed.ceil_div(tenth_bytes))}.")
}

fn save_frames(folder: io.Folder, setup: Setup, resolution: Resolution) -> Flight {
  claim if succeeds { result.is_over() }

  // It only succeeds if no frame failed to save, and the frames were synced after the last one.
  claim if succeeds { save_shots never failed }
  claim if succeeds {
    after save_shots(saved, _, _) returned _ { io.Folder.sync_tree(saved, _) returned _ }
  }

  lens = Camera(setup, resolution)
  var batch = List<Shot>()
  played = flight.play(setup, now => {
    batch.push(shot_of(now))
    if batch.size == batch_size {
      save_shots(folder, lens, batch)
      batch.clear()
    }
  })

  save_shots(folder, lens, batch)
  folder.sync_tree()
  played
}

fn shot_of(now: Flight) -> Shot {
  claim result.frame == now.roost.frame and identical(result.birds, now.birds_in_air())
  claim result.birds.size + now.roost.inside() == now.setup.flock_size

  Shot { frame: now.roost.frame, birds: now.birds_in_air() }
}

fn save_shots(folder: io.Folder, lens: Camera, shots: [Shot]) {
  claim if succeeds { io.Folder.save never failed }

  _ = cores.map(shots, shot => {
    folder.save(frame_name(shot.frame), lens.draw(shot).ppm(), durable: false)
  })
}

fn frame_name(frame: Int) -> Text { "{frame.zero_pad(6)}.ppm" }

// Fails if any of the frames has been moved or removed since it was saved.
fn check_frames(folder: io.Folder, frames: io.Folder, count: Int) {
  // No frame goes unchecked, however long the clip is.
  claim if succeeds {
    last io.Folder.list_names(listed, below) returned found
      and identical(listed, frames)
      and below == ""
      and every frame in 0..count { found.has(frame_name(frame)) }
  }

  is_in_place = folder.stat("frames") is some(named)
    and frames.stat() is some(held)
    and named.is_same_file(held)
  if not is_in_place { fail folder.error("frames", :changed) }

  names = Set.of(frames.list_names())
  for frame in 0..count {
    if not names.has(frame_name(frame)) { fail frames.error(frame_name(frame), :missing) }
  }
}

fn save_answers(folder: io.Folder, played: Flight) {
  proved require played.is_over()

  folder.save("answers.svg", poster.svg(played))
  folder.save("answers.txt", sheet.text(played))
}
