// A folder that someone changes while a clip is being saved in it.
import file_details
import io
import tasks
import server/scenarios { CommandResult, read_file, run_command, write_file }
import ../flight { Setup }
import ../main { with_tool }
import ./helpers {
  clip_files, expect_frames_of, frame_file, frame_path, tiny_clip, tiny_frame_count, tiny_setup,
}
import ./pausing { operation_after, run_paused }

const other_clip = "--birds 2 --size tiny --out other"
const last_frame = tiny_frame_count - 1

// Frames by which the run is well under way, and has many still to save.
const early_frame = 15
const late_frame = 250

// Turns any number into a file operation between those two frames.
fn mid_clip(choice: u16) -> Int {
  (first, last) = (operation_after(early_frame), operation_after(late_frame))
  first + Int(choice) % (last - first + 1)
}

test "a run whose folder is replaced leaves the new folder's clip alone" with scenarios {
  set_time_limit(120s)
  operation = each(operation_after(45)..=operation_after(46))
  with_tool(() => {
    expect run_command(other_clip).exit_code == 0
    answers = read_file("other/answers.txt")
    _ = run_paused(operation, () => {
      io.remove_tree("clip")
      io.rename("other", "clip")
    })

    expect read_file("clip/answers.txt") == answers
    _ = expect_frames_of(Setup { ..tiny_setup, flock_size: 2 })
  })
}

// What a trainer might do to `clip` or its frames' folder as a whole. A finished clip is in
// `other`.
type FolderDamage = remove | rename | replace | empty | replace_frames | swap_frames

fn FolderDamage.apply(self) {
  match self {
    :remove => io.remove_tree("clip")
    :rename => io.rename("clip", "moved")
    :replace => {
      io.rename("clip", "moved")
      io.rename("other", "clip")
    }
    :empty => for name in io.list_names("clip") { io.remove_tree("clip/{name}") }
    :replace_frames => {
      io.remove_tree("clip/frames")
      io.rename("other/frames", "clip/frames")
      io.remove_tree("other")
    }
    :swap_frames => {
      io.rename("clip/frames", "moved")
      io.rename("other/frames", "clip/frames")
      io.remove_tree("other")
    }
  }
}

test "whatever is done to the folder during a run, any answers are beside their own frames" (
  damage: FolderDamage,
  when: u16,
) with scenarios {
  set_time_limit(120s)
  operation = mid_clip(when)
  with_tool(() => {
    expect run_command(tiny_clip).exit_code == 0 and run_command(other_clip).exit_code == 0
    (ours, theirs) = (clip_files("clip"), clip_files("other"))
    io.remove_tree("clip")

    (run, _) = run_paused(operation, () => {
      expect frame_file(0) is not none and frame_file(last_frame) is none
      damage.apply()
    })

    var whole = List<List<(Text, List<u8>)>>()
    for name in io.list_names(".") {
      files = clip_files(name)
      if files.any(file => file.0.starts_with("answers")) { whole.push(files) }
    }

    expect whole.all(files => files == ours or files == theirs)
    expect whole.has(theirs) == (damage is not :replace_frames | :swap_frames)
    expect run.exit_code == if whole.has(ours) { 0 } else { 1 }
  })
}

// What another program might do to one frame.
type FrameDamage = remove | empty | cut_short | add_to | overwrite | replace | link | make_folder

fn FrameDamage.apply(self, frame: Int) {
  path = frame_path(frame)
  black = concat(["P6\n160 90\n255\n", List.filled(160 * 90 * 3, u8(0))])
  match self {
    :remove => io.remove(path)
    :empty => io.open_to_write(path).resize(0)
    :cut_short => io.open_to_write(path).resize(black.size - 1)
    :add_to => io.open_to_write(path).add("\n")
    :overwrite => io.open_to_write(path).write_at(0, black)
    :replace => io.save(path, black)
    :link => {
      io.rename(path, "moved.ppm")
      file_details.make_symlink("../../moved.ppm", path)
    }
    :make_folder => {
      io.remove(path)
      io.make_folders(path)
    }
  }
}

test "a run that loses an early, a middle or its last frame names it, and saves no answers"
    with scenarios {
  set_time_limit(120s)
  (frame, newest) = each(
    (0, early_frame),
    (0, late_frame),
    (1, early_frame),
    (200, late_frame),
    (last_frame, last_frame),
  )
  (path, operation) = (frame_path(frame), operation_after(newest))
  with_tool(() => {
    (run, _) = run_paused(operation, () => {
      expect frame_file(frame) is not none
        and (frame_file(last_frame) is none) == (frame < last_frame)
      io.remove(path)
    })

    expect run
      == CommandResult { exit_code: 1, stderr: "roost: \"{path}\": no such file or folder\n" }
    expect io.list_names("clip") == ["frames"]
      and io.list_names("clip/frames").size == tiny_frame_count - 1
  })
}

test "a run whose frames are emptied and overwritten names the earliest, and saves no answers"
    with scenarios {
  set_time_limit(120s)
  operation = operation_after(95)
  with_tool(() => {
    expect run_command(other_clip).exit_code == 0
    (run, _) = run_paused(operation, () => {
      FrameDamage.empty.apply(50)
      for frame, name in io.list_names("other/frames").first_items(10) {
        io.open_to_write(frame_path(frame)).write_at(0, io.read("other/frames/{name}"))
      }
    })

    why = "it isn't a frame that this run saved, or it has changed"
    expect run
      == CommandResult { exit_code: 1, stderr: "roost: \"clip/frames/000000.ppm\": {why}\n" }
    expect io.list_names("clip") == ["frames"]
  })
}

// Damages frames that a run has saved so far, each given by how far it is from the newest.
fn expect_damage_caught(operation: Int, damages: [(FrameDamage, Int)]) {
  (run, earliest) = run_paused(operation, () => {
    _ = tasks.sleep(1s)  // The disk's clock moves on.
    saved = List
      .filled_by(tiny_frame_count, frame => frame)
      .filter(frame => frame_file(frame) is not none)
    by_frame =
      Map.of(damages, ((damage, age)) => (saved[saved.size - 1 - age % saved.size], damage))
    for frame, damage in by_frame { damage.apply(frame) }
    by_frame.keys().min() else panic("some frame is damaged")
  })

  expect run.exit_code == 1 and run.stdout == ""
  expect run.stderr.starts_with("roost: \"{frame_path(earliest)}\": ")
  expect io.list_names("clip") == ["frames"]
}

test "whatever is done to whichever frames, the earliest is named and no answers are saved" (
  when: u16,
  first: (FrameDamage, u8),
  others: List<(FrameDamage, u8)>,
) with scenarios {
  set_time_limit(120s)
  operation = mid_clip(when)
  damages = ([first] + others).map(((damage, age)) => (damage, Int(age)))
  with_tool(() => expect_damage_caught(operation, damages))
}

test "a frame that's changed as soon as it has its name is caught too" with scenarios {
  set_time_limit(120s)
  operation = each(operation_after(early_frame)..operation_after(early_frame + 4))
  with_tool(() => expect_damage_caught(operation, [(each(FrameDamage.overwrite, :replace), 0)]))
}

test "no answers are saved beside the end of a longer clip" with scenarios {
  set_time_limit(120s)
  operation = operation_after(early_frame)
  with_tool(() => {
    (run, _) = run_paused(operation, () => {
      for frame in tiny_frame_count - 25..tiny_frame_count + 25 {
        write_file("{frame_path(frame)}", "another's")
      }
    })

    expect run.exit_code == 1
      and run.stderr.starts_with("roost: \"{frame_path(last_frame + 1)}\": ")
    expect io.list_names("clip") == ["frames"]
  })
}
