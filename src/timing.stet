// All times in a clip are frame numbers, counted from 0.

pub const frames_per_second = 25

// Every dive takes this long to reach the chimney's rim, so its timing doesn't give away its kind.
pub const approach_frames = 35

// A bird that doesn't go in takes this long to get from the rim back to the funnel.
pub const recovery_frames = 28
