// Saves a clip: its frames, and then its answer sheet.
import cores
import file_details
import io
import ./camera { Camera, Shot }
import ./flight { Flight, Setup }
import ./picture { Resolution }
import ./poster
import ./sheet

// This many frames are drawn and saved side by side.
const batch_size = 32

// Saves a clip in a folder that's new or empty, and returns how many frames it has. Frames left
// from another clip would be played as part of this one, and make its answers wrong.
pub fn save(folder: Path, setup: Setup, resolution: Resolution) -> Int {
  // The answers are saved only when all the frames are, and they're the answers for those frames.
  claim before save_answers(_, played) {
    last save_frames returned filmed and identical(filmed, played)
  }

  io.make_folders(folder)
  if not io.list_names(folder).is_empty() { fail io.error(folder, :not_empty) }

  // If two runs both found the folder empty, only one of them gets past this line.
  file_details.make_folder("{folder}/frames", 0o777)
  played = save_frames("{folder}/frames", setup, resolution)
  save_answers(folder, played)
  played.roost.frame + 1
}

fn save_frames(folder: Path, setup: Setup, resolution: Resolution) -> Flight {
  claim if succeeds { result.is_over() }

  // It only succeeds if no frame failed to save, and the frames were synced after the last one.
  claim if succeeds { save_shots never failed }
  claim if succeeds {
    after save_shots(saved, _, _) returned _ { io.sync_tree(saved) returned _ }
  }

  lens = Camera(setup, resolution)
  var batch = List<Shot>()
  played = flight.play(setup, now => {
    batch.push(shot_of(now))
    if batch.size == batch_size {
      save_shots(folder, lens, batch)
      batch.clear()
    }
  })

  save_shots(folder, lens, batch)
  io.sync_tree(folder)
  played
}

fn shot_of(now: Flight) -> Shot {
  claim result.frame == now.roost.frame and identical(result.birds, now.birds_in_air())
  claim result.birds.size + now.roost.inside() == now.setup.flock_size

  Shot { frame: now.roost.frame, birds: now.birds_in_air() }
}

fn save_shots(folder: Path, lens: Camera, shots: [Shot]) {
  claim if succeeds { io.save never failed }

  _ = cores.map(shots, shot => {
    io.save("{folder}/{shot.frame.zero_pad(6)}.ppm", lens.draw(shot).ppm(), durable: false)
  })
}

fn save_answers(folder: Path, played: Flight) {
  proved require played.is_over()

  io.save("{folder}/answers.svg", poster.svg(played))
  io.save("{folder}/answers.txt", sheet.text(played))
}
