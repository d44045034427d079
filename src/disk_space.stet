// Asks whether the disk has room for a clip whose length is known.
part of clip_folder

// Says how large the frames will be, or fails if the folder's disk has no room for them. A disk
// that can't tell is taken to have room.
fn announce_or_refuse(folder: io.Folder, length: Length, resolution: Resolution) {
  needed = length.frames() * resolution.ppm_size()
  if Disk.free_space(folder.handle) is :ok(free) and needed > free {
    fail NoRoom { length, needed, free }
  }

  io.print_error("Saving {length} of frames, about {gigabytes_needed(needed)}.")
}

// A clip whose frames need more bytes than its disk has free.
pub data NoRoom { length: Length, needed: Int, free: Int }

pub NoRoom is Shown {
  fn text(self) -> LogLine {
    (needed, free) = (gigabytes_needed(@needed), gigabytes_free(@free))
    system.unquoted_line(
      "{@length} of frames need about {needed}, but only {free} is free on the disk"
    )
  }
}

// Sizes are shown in tenths of a gigabyte, which have this many bytes.
const tenth_bytes = 100_000_000

// What's needed is rounded up and what's free is rounded down, so too little never seems enough.
fn gigabytes_needed(bytes: Int) -> Text { gigabytes(bytes.ceil_div(tenth_bytes)) }
fn gigabytes_free(bytes: Int) -> Text { gigabytes(bytes / tenth_bytes) }

fn gigabytes(tenths: Int) -> Text { "{tenths / 10}.{tenths % 10} GB" }
