import system { FakeDisk }

fn refusal(folder: io.Folder, frames: io.Folder, stamps: [Stamp]) -> Text {
  check_frames(folder, frames, stamps) catch e { return "{e}" }
  "accepted"
}

test "the check names a missing frame, whichever one it is"
    with Fs, Disk, FileInfo, FileControl = FakeDisk.new() {
  count = each(1, 2, 25, 325)
  names = List.filled_by(count, frame => "{frame.zero_pad(6)}.ppm")
  folder = io.Folder.open_or_create("clip")
  io.make_folders("clip/frames")
  frames = folder.subfolder("frames")
  stamps = names.map(name => save_frame(frames, name, ""))
  expect check_frames(folder, frames, stamps) succeeds

  // The frame is renamed, so that the folder has as many files as it should.
  for name in names {
    frames.rename(name, "other.ppm")
    expect refusal(folder, frames, stamps) == "{frames.error(name, :missing)}"
    frames.rename("other.ppm", name)
  }
}

test "the check passes over files that wouldn't be played as frames"
    with Fs, Disk, FileInfo, FileControl = FakeDisk.new() {
  folder = io.Folder.open_or_create("clip")
  io.make_folders("clip/frames")
  frames = folder.subfolder("frames")
  stamps = [save_frame(frames, "000000.ppm", "")]
  for name in [".DS_Store", "000001.png", "000000 copy.ppm", "7.ppm"] { frames.save(name, "") }
  expect check_frames(folder, frames, stamps) succeeds
}

test "a clip is saved if the free space can't be learned"
    with Fs, Disk, FileInfo, FileControl = FakeDisk.new() {
  Disk.free_space.answer_next(:failed(each(system.FsError.unsupported, :other)))
  length = Length { seconds: 20 }
  setup = Setup { flock_size: 1, chimney: :school, difficulty: :easy, seed: 1, length }
  expect save("clip", setup, :tiny) == 500 and io.exists("clip/answers.txt")
  expect Disk.free_space.calls.size == 1
}

// The check's claim relies on these names. The longest clips have over 100,000 frames.
expect [0, 9_999, 10_000, 199_999].map(frame_name)
  == ["000000.ppm", "009999.ppm", "010000.ppm", "199999.ppm"]
