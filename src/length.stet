// How long the trainer wants a clip to last.
import ./timing { clock, frames_per_second, parse_short_clock }

type Seconds = Int where 20 <= it <= 99 * 60 + 59

pub data Length { seconds: Seconds }

pub Length is Shown {
  fn text(self) -> Text { clock(@seconds) }
}

pub Length is FromText {
  misfit = "must be m:ss or mm:ss, from 0:20 to 99:59"

  fn read(text: Str) -> Length? {
    Length { seconds: try Seconds.of(try parse_short_clock(text)) }
  }
}

pub fn Length.frames(self) -> Int { @seconds * frames_per_second }

test "a length is read from m:ss or mm:ss, and shown without a leading zero" {
  (text, seconds, shown) = each(
    ("0:20", 20, "0:20"),
    ("00:20", 20, "0:20"),
    ("01:15", 75, "1:15"),
    ("99:59", 5999, "99:59"),
  )
  expect Length.read(text) is some(length) and length.seconds == seconds and "{length}" == shown
}

test "a length that's out of range or badly written is refused" {
  text = each("0:19", "0:00", "100:00", "001:00", "60", "1:0", "0:60", "-1:00", " 1:00", "")
  expect Length.read(text) is none
}
