// All times in a clip are frame numbers, counted from 0.

pub const frames_per_second = 25

// Every dive takes this long to reach the chimney's rim, so its timing doesn't give away its kind.
pub const approach_frames = 35

// A bird that doesn't go in takes this long to get from the rim back to the funnel.
pub const recovery_frames = 28

// Formats a time as the clip's clock and the answer sheet both show it.
pub fn clock(seconds: Int) -> Text { "{seconds / 60}:{(seconds % 60).zero_pad(2)}" }

expect [0, 59, 60, 3605].map(clock) == ["0:00", "0:59", "1:00", "60:05"]
