// Saves a clip: its frames, and then its answer sheet. One part asks for room on the disk before
// the frames, and the other checks them before the answers.
import cores
import file_details
import io
import system { Disk, FileTime }
import ./camera { Camera, Shot }
import ./flight { Flight, Setup }
import ./length { Length }
import ./picture { Resolution }
import ./poster
import ./sheet_writer

part disk_space, frame_check

// This many frames are drawn and saved side by side.
const batch_size = 32

// Saves a clip in a folder that's new or empty, and returns how many frames it has. Frames left
// from another clip would be played as part of this one, and make its answers wrong.
pub fn save(path: Path, setup: Setup, resolution: Resolution) -> Int {
  // The answers are saved only when all the frames are, and they're the answers for those frames.
  claim before save_answers(_, played) {
    last save_frames returned filmed and identical(filmed.played, played)
  }

  claim before save_answers(_, played) {
    last check_frames(_, _, stamps) returned _ and stamps.size == played.roost.frame + 1
  }

  // The check is of the folder that the frames were saved in, and against what was saved there.
  claim before check_frames(_, checked, stamps) {
    last save_frames(filled, _, _) returned filmed
      and identical(filled, checked)
      and stamps == filmed.stamps
  }

  // With a length, nothing is flown or saved if the folder's disk has no room for the pixels.
  claim before save_frames(_, flown, size) {
    if flown.length is some(length) {
      last Disk.free_space(asked) returned answer
        and any io.Folder.open_or_create(named) returned opened {
          identical(named, path) and identical(asked, opened.handle)
        }
        and if answer is :ok(free) { 25 * length.seconds * 3 * size.width * size.height <= free }
    }
  }

  // Both folders are held open, since another clip could take their names during a long run.
  folder = io.Folder.open_or_create(path)
  if not folder.list_names().is_empty() { fail io.error(path, :not_empty) }

  if setup.length is some(length) { announce_or_refuse(folder, length, resolution) }

  // If two runs both found the folder empty, only one of them gets past this line.
  file_details.make_folder("{path}/frames", 0o777)
  frames = folder.subfolder("frames")

  film = save_frames(frames, setup, resolution)
  check_frames(folder, frames, film.stamps)
  save_answers(folder, film.played)
  film.stamps.size
}

// A flight, and the stamp that each of its frames was saved with.
data Film { played: Flight, stamps: List<Stamp> }

fn save_frames(folder: io.Folder, setup: Setup, resolution: Resolution) -> Film {
  claim if succeeds {
    result.played.is_over() and result.stamps.size == result.played.roost.frame + 1
  }

  // It only succeeds if no frame failed to save, and the frames were synced after the last one.
  claim if succeeds { save_shots never failed }
  claim if succeeds {
    after save_shots(saved, _, _) returned _ { io.Folder.sync_tree(saved, _) returned _ }
  }

  lens = Camera(setup, resolution)
  var batch = List<Shot>(), stamps = List<Stamp>()
  played = flight.play(setup, now => {
    batch.push(shot_of(now))
    if batch.size == batch_size {
      stamps.append(save_shots(folder, lens, batch))
      batch.clear()
    }
  })

  stamps.append(save_shots(folder, lens, batch))
  folder.sync_tree()
  Film { played, stamps }
}

fn shot_of(now: Flight) -> Shot {
  claim result.frame == now.roost.frame and identical(result.birds, now.birds_in_air())
  claim result.birds.size + now.roost.inside() == now.setup.flock_size

  Shot { frame: now.roost.frame, birds: now.birds_in_air() }
}

fn save_shots(folder: io.Folder, lens: Camera, shots: [Shot]) -> List<Stamp> {
  claim if succeeds {
    io.Folder.stage never failed and io.Folder.rename never failed
  }

  cores.map(shots, shot => save_frame(folder, frame_name(shot.frame), lens.draw(shot).ppm()))
}

// The stamp is taken before the frame has its name, so that no change to the frame can precede it.
fn save_frame(folder: io.Folder, name: Str, ppm: [u8]) -> Stamp {
  draft = ".{name}.part"
  folder.stage(name, ppm, at: draft, durable: false) catch e { fail folder.error(name, e.reason) }
  stat = folder.stat(draft) else fail folder.error(name, :missing)
  folder.rename(draft, name, durable: false)
  Stamp.of(stat)
}

fn frame_name(frame: Int) -> Text { "{frame.zero_pad(6)}.ppm" }

fn save_answers(folder: io.Folder, played: Flight) {
  proved require played.is_over()

  folder.save("answers.svg", poster.svg(played))
  folder.save("answers.txt", sheet_writer.text(played))
}
