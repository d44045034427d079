// A disk that fills up, and the check for room that comes with --length.
import io
import server/scenarios { CommandResult, main_host, read_file, run_command }
import ../length { Length }
import ../main { with_tool }
import ./helpers { frame_file, tiny_clip }

test "a disk that fills up leaves no answer sheet" with scenarios {
  with_tool(() => {
    main_host().edit_disk(disk => { disk.free_bytes = 1_000_000 })
    expect run_command(tiny_clip).exit_code == 1
    expect frame_file(0) is not none and read_file("clip/answers.txt") is none
    expect read_file("clip/answers.svg") is none
  })
}

test "a slip in the length is refused with both sizes, and doesn't fill the disk" with scenarios {
  with_tool(() => {
    main_host().edit_disk(disk => { disk.free_bytes = 199_000_000 })
    expect run_command("--birds 3 --length 60:00 --out clip") == CommandResult {
      exit_code: 1,
      stderr: "roost: 60:00 of frames need about 62.3 GB, but only 0.1 GB is free on the disk\n",
    }

    expect io.list_names("clip").is_empty()
    expect run_command("--birds 3 --length 0:20 --size tiny --out clip") == CommandResult {
      stdout: "Saved 500 frames, to play at 25 a second, and the answers.\n",
      stderr: "Saving 0:20 of frames, about 0.1 GB.\n",
    }
  })
}

// Each size, and the bytes in one of its frames.
const frame_sizes: List<(Text, Int)> = [
  ("tiny", 43_214),
  ("small", 691_215),
  ("medium", 1_555_215),
  ("large", 2_764_816),
  ("full", 6_220_817),
]

fn in_gigabytes(tenths: F64) -> Text { "{(tenths / 10.0).to_fixed(1)} GB" }

test "any length is refused if its frames need more than is free, even by a byte" (
  length: Length,
  free: u32,
) with scenarios {
  (size, frame_bytes) = each(frame_sizes)
  needed = 25 * length.seconds * frame_bytes
  with_tool(() => {
    for left in [needed - 1, Int(free) % needed] {
      main_host().edit_disk(disk => { disk.free_bytes = left })
      (more, less) = ((F64(needed) / 1e8).ceil(), (F64(left) / 1e8).floor())
      expect run_command("--birds 3 --length {length} --size {size} --out clip") == CommandResult {
        exit_code: 1,
        stderr: "roost: {length} of frames need about {in_gigabytes(more)},"
          + " but only {in_gigabytes(less)} is free on the disk\n",
      }

      expect io.list_names("clip").is_empty()
    }
  })
}

// The disk refuses a file as large as a frame, so that the run stops at its first.
test "frames that just fit are announced before the first is saved" with scenarios {
  set_time_limit(120s)
  (options, needed, line) = each(
    ("--length 99:59 --size tiny", 149_975 * 43_214, "Saving 99:59 of frames, about 6.5 GB.\n"),
    ("--length 60:00", 90_000 * 691_215, "Saving 60:00 of frames, about 62.3 GB.\n"),
    ("--length 00:20 --size large", 500 * 2_764_816, "Saving 0:20 of frames, about 1.4 GB.\n"),
  )
  with_tool(() => {
    main_host().edit_disk(disk => {
      disk.free_bytes = needed
      disk.max_file_size = 1000
    })

    run = run_command("--birds 3 {options} --out clip")
    expect run.stderr == "{line}roost: \"clip/frames/000000.ppm\": it's too large\n"
    expect io.list_names("clip/frames").is_empty()
  })
}
