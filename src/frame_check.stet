// Notices frames that were removed or changed while the rest were being saved.
part of clip_folder

// What shows that a file has changed. Its inode is left out, since on some disks, such as a FAT
// memory stick, that can change by itself.
data Stamp { size: Int, modified: FileTime }

fn Stamp.of(stat: io.Stat) -> Stamp { Stamp { size: stat.size, modified: stat.modified } }

// A file that would be played as one of the clip's frames, and isn't what was saved.
pub data WrongFrame { path: Text }

pub WrongFrame is Shown {
  fn text(self) -> LogLine {
    "{@path}: it isn't a frame that this run saved, or it has changed"
  }
}

// Fails for the earliest frame that has been moved, removed or changed since it was saved, or that
// isn't one of this clip's.
fn check_frames(folder: io.Folder, frames: io.Folder, stamps: [Stamp]) {
  // No frame goes unchecked, however long the clip is.
  claim if succeeds {
    last io.Folder.list(listed, below) returned found
      and identical(listed, frames)
      and below == ""
      and every frame, stamp in stamps {
        any file in found {
          file.name == frame_name(frame)
            and file.stat.size == stamp.size
            and file.stat.modified == stamp.modified
        }
      }
  }

  is_in_place = folder.stat("frames") is some(named)
    and frames.stat() is some(held)
    and named.is_same_file(held)
  if not is_in_place { fail folder.error("frames", :changed) }

  files = frames.list()
  by_name = Map.of(files, file => (file.name, Stamp.of(file.stat)))
  for frame, stamp in stamps {
    name = frame_name(frame)
    now = by_name.get(name) else fail frames.error(name, :missing)
    if now != stamp { fail WrongFrame { path: frames.name_of(name) } }
  }

  for file in files {
    if frame_named(file.name) is some(frame) and frame >= stamps.size {
      fail WrongFrame { path: frames.name_of(file.name) }
    }
  }
}

// Returns the frame that a file with this name would be played as.
fn frame_named(name: Str) -> Int? {
  frame = try (try name.strip_suffix(".ppm")).parse_digits(10)
  if name == frame_name(frame) { frame } else { none }
}
