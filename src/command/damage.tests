// A folder that someone changes while a clip is being saved in it.
import file_details
import io
import sim
import tasks
import server/scenarios { CommandResult, read_file, run_command, write_file }
import ../flight { Setup }
import ../main { with_tool }
import ./helpers { clip_files, expect_frames_of, frame_file, tiny_clip, tiny_setup }

const other_clip = "--birds 2 --size tiny --out other"

test "a run whose folder is replaced leaves the new folder's clip alone" with scenarios {
  with_tool(() => {
    expect run_command(other_clip).exit_code == 0
    answers = read_file("other/answers.txt")
    _ = sim.pause_at_file_operation(
      each(500..506),
      1m,
      () => run_command(tiny_clip),
      _ => {
        io.remove_tree("clip")
        io.rename("other", "clip")
      },
    )

    expect read_file("clip/answers.txt") == answers
    _ = expect_frames_of(Setup { ..tiny_setup, flock_size: 2 })
  })
}

// What a trainer might do while a run is saving into `clip`. A finished clip is in `other`.
type Meddling = remove | rename | replace | empty | replace_frames | swap_frames | remove_a_frame

fn Meddling.apply(self) {
  match self {
    :remove => io.remove_tree("clip")
    :rename => io.rename("clip", "moved")
    :replace => {
      io.rename("clip", "moved")
      io.rename("other", "clip")
    }
    :empty => for name in io.list_names("clip") { io.remove_tree("clip/{name}") }
    :replace_frames => {
      io.remove_tree("clip/frames")
      io.rename("other/frames", "clip/frames")
      io.remove_tree("other")
    }
    :swap_frames => {
      io.rename("clip/frames", "moved")
      io.rename("other/frames", "clip/frames")
      io.remove_tree("other")
    }
    :remove_a_frame => io.remove("clip/frames/000000.ppm")
  }
}

// The file operations at which a tiny clip has saved its first frame, and not yet its last.
type MidClip = Int where 200 <= it <= 2500

test "whatever is done to the folder during a run, any answers are beside their own frames" (
  meddling: Meddling,
  operation: MidClip,
) with scenarios {
  set_time_limit(120s)
  with_tool(() => {
    expect run_command(tiny_clip).exit_code == 0 and run_command(other_clip).exit_code == 0
    (ours, theirs) = (clip_files("clip"), clip_files("other"))
    io.remove_tree("clip")

    (run, meddled) = sim.pause_at_file_operation(
      operation,
      1m,
      () => run_command(tiny_clip),
      _ => {
        expect frame_file(0) is not none and frame_file(324) is none
        meddling.apply()
      },
    )

    expect meddled is not none
    var whole = List<List<(Text, List<u8>)>>()
    for name in io.list_names(".") {
      files = clip_files(name)
      if files.any(file => file.0.starts_with("answers")) { whole.push(files) }
    }

    expect whole.all(files => files == ours or files == theirs)
    expect whole.has(theirs) == (meddling is not :replace_frames | :swap_frames)
    expect run.exit_code == if whole.has(ours) { 0 } else { 1 }
  })
}

// What another program might do to one frame.
type Damage = remove | empty | cut_short | add_to | overwrite | replace | link | make_folder

fn Damage.apply(self, frame: Int) {
  path: Path = "clip/frames/{frame.zero_pad(6)}.ppm"
  black = concat(["P6\n160 90\n255\n", List.filled(160 * 90 * 3, u8(0))])
  match self {
    :remove => io.remove(path)
    :empty => io.open_to_write(path).resize(0)
    :cut_short => io.open_to_write(path).resize(black.size - 1)
    :add_to => io.open_to_write(path).add("\n")
    :overwrite => io.open_to_write(path).write_at(0, black)
    :replace => io.save(path, black)
    :link => {
      io.rename(path, "moved.ppm")
      file_details.make_symlink("../../moved.ppm", path)
    }
    :make_folder => {
      io.remove(path)
      io.make_folders(path)
    }
  }
}

test "a run that loses an early, a middle or its last frame names it, and saves no answers"
    with scenarios {
  set_time_limit(120s)

  // By the last of these file operations, every frame is saved, and none is checked yet.
  (frame, operation) = each((1, 200), (200, 2500), (324, 3290))
  path = "clip/frames/{frame.zero_pad(6)}.ppm"
  with_tool(() => {
    (run, _) = sim.pause_at_file_operation(
      operation,
      1m,
      () => run_command(tiny_clip),
      _ => {
        expect frame_file(frame) is not none and (frame_file(324) is none) == (frame < 324)
        scenarios.remove_file(path)
      },
    )

    expect run
      == CommandResult { exit_code: 1, stderr: "roost: \"{path}\": no such file or folder\n" }
    expect io.list_names("clip") == ["frames"] and io.list_names("clip/frames").size == 324
  })
}

test "a run whose frames are emptied and overwritten names the earliest, and saves no answers"
    with scenarios {
  with_tool(() => {
    expect run_command(other_clip).exit_code == 0
    (run, _) = sim.pause_at_file_operation(
      1000,
      1m,
      () => run_command(tiny_clip),
      _ => {
        io.open_to_write("clip/frames/000050.ppm").resize(0)
        for name in io.list_names("other/frames").first_items(10) {
          io.open_to_write("clip/frames/{name}").write_at(0, io.read("other/frames/{name}"))
        }
      },
    )

    why = "it isn't a frame that this run saved, or it has changed"
    expect run
      == CommandResult { exit_code: 1, stderr: "roost: \"clip/frames/000000.ppm\": {why}\n" }
    expect io.list_names("clip") == ["frames"]
  })
}

// Damages frames that a run has saved so far, each given by how far it is from the newest.
fn expect_damage_caught(operation: Int, damages: [(Damage, Int)]) {
  (run, damaged) = sim.pause_at_file_operation(
    operation,
    1m,
    () => run_command(tiny_clip),
    _ => {
      _ = tasks.sleep(1s)  // The disk's clock moves on.
      saved = List.filled_by(325, frame => frame).filter(frame => frame_file(frame) is not none)
      by_frame =
        Map.of(damages, ((damage, age)) => (saved[saved.size - 1 - age % saved.size], damage))
      for frame, damage in by_frame { damage.apply(frame) }
      by_frame.keys().min() else panic("some frame is damaged")
    },
  )

  earliest = damaged else panic("the run was paused")
  expect run.exit_code == 1 and run.stdout == ""
  expect run.stderr.starts_with("roost: \"clip/frames/{earliest.zero_pad(6)}.ppm\": ")
  expect io.list_names("clip") == ["frames"]
}

test "whatever is done to whichever frames, the earliest is named and no answers are saved" (
  operation: MidClip,
  first: (Damage, u8),
  others: List<(Damage, u8)>,
) with scenarios {
  set_time_limit(120s)
  damages = ([first] + others).map(((damage, age)) => (damage, Int(age)))
  with_tool(() => expect_damage_caught(operation, damages))
}

test "a frame that's changed as soon as it has its name is caught too" with scenarios {
  set_time_limit(120s)
  with_tool(() => expect_damage_caught(each(200..230), [(each(Damage.overwrite, :replace), 0)]))
}

test "no answers are saved beside the end of a longer clip" with scenarios {
  with_tool(() => {
    (run, _) = sim.pause_at_file_operation(
      200,
      1m,
      () => run_command(tiny_clip),
      _ => {
        for frame in 300..350 {
          write_file("clip/frames/{frame.zero_pad(6)}.ppm", "another's")
        }
      },
    )

    expect run.exit_code == 1 and run.stderr.starts_with("roost: \"clip/frames/000325.ppm\": ")
    expect io.list_names("clip") == ["frames"]
  })
}
