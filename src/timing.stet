// All times in a clip are frame numbers, counted from 0.

pub const frames_per_second = 25

// Every dive takes this long to reach the chimney's rim, so its timing doesn't give away its kind.
pub const approach_frames = 35

// A bird that doesn't go in takes this long to get from the rim back to the funnel.
pub const recovery_frames = 28

// Formats a time as the clip's clock and the answer sheet both show it.
pub fn clock(seconds: Int) -> Text { "{seconds / 60}:{(seconds % 60).zero_pad(2)}" }

expect [0, 59, 60, 3605].map(clock) == ["0:00", "0:59", "1:00", "60:05"]

// Reads a time that's written as `clock` writes it, or with leading zeros.
pub fn parse_clock(text: Str) -> Size? {
  (minutes, some(seconds)) = text.cut(':') else return none
  past_minute = try seconds.parse_digits(10)
  if seconds.size != 2 or past_minute >= 60 { return none }
  Size.of(60 * try Size.of(try minutes.parse_digits(10)) + past_minute)
}

// Reads a time that's written as m:ss or mm:ss.
pub fn parse_short_clock(text: Str) -> Size? {
  if text.size <= "mm:ss".size { parse_clock(text) } else { none }
}

test "a time reads back" (seconds: Size) { expect parse_clock(clock(seconds)) == seconds }

test "what isn't a time is refused" {
  text = each("", "15", ":15", "0:5", "0:60", "0:015", "-0:15", "0:+5", "0:15:00", "{1 << 62}:00")
  expect parse_clock(text) is none
}
