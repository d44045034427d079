// Reads the counts and the answer sheet from their files, and returns the scores.
import io
import system
import ./counts
import ./score_report
import ./sheet_reader

// A file that was read, and breaks a rule.
pub data BadFile { path: Text, reason: Text }

pub BadFile is Shown {
  fn text(self) -> LogLine { "{@path}: {system.unquoted_line(@reason)}" }
}

pub fn report(counts_path: Path, answers_path: Path) -> Text {
  claim never uses files except [files.read]

  // The sheet comes first, since the counts' times have to be within its clip.
  answers = io.read(answers_path)
  sheet = sheet_reader.parse(answers) catch e {
    fail BadFile { path: "{answers_path}", reason: e.message() }
  }

  csv = io.read(counts_path)
  counted = counts.parse(csv, sheet.totals.length) catch e {
    fail BadFile { path: "{counts_path}", reason: e.message() }
  }

  score_report.text(counted, sheet)
}
