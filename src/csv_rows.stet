// Reads a spreadsheet's CSV a row at a time, without its empty rows or the spaces around its cells.
//
// Spaces outside a cell's quotes have to go before the line can be split into cells, so the CSV
// reader drops those. The rest can only go afterward, and `trim_spaces` drops them.
import csv
import unicode

// Why a file is refused, be it for its CSV or for what its rows say.
pub data BadCsv { line: Int?, reason: Text }

pub fn BadCsv.message(self) -> Text {
  if @line is some(line) { "line {line}: {@reason}" } else { @reason }
}

// A row that has something in it, and the line where it begins.
pub data Row { line: Int, cells: List<Text> }

pub fn Row.error(self, reason: Str) -> BadCsv { BadCsv { line: @line, reason } }

// Gives one row at a time, so that a fault in the CSV can't hide a bad row before it.
pub type Rows { lines: List<[u8]>, at: Size, reader: csv.LineReader }

pub fn Rows.new(contents: [u8]) -> Rows {
  options = csv.Options {
    leniency: csv.Leniency { trim_around_quotes: true },
    max_row_bytes: Size.largest(),
  }

  Rows { lines: contents.split_inclusive('\n'), at: 0, reader: csv.line_reader_with(options) }
}

pub fn Rows.next(edit self) -> Row? {
  while @at < @lines.size {
    step = @read_line()
    if step is :invalid(kind) { fail @error(kind) }
    if step is :need_input { continue }

    cells = @reader.row.map(cell => trim_spaces(cell))
    if cells.any(cell => not cell.is_empty()) { return Row { line: @reader.line, cells } }
  }

  if @reader.end() is :invalid(kind) { fail @error(kind) }
  none
}

// Gives the reader its next line. The reader only knows ASCII's spaces, so any others are changed
// for it. An ASCII line has no others, and skips that work. A line that isn't UTF-8 can't be read
// as characters, and goes in as it is, for the reader to refuse.
fn Rows.read_line(edit self) -> csv.LineResult {
  line = @lines[@at]
  @at += 1
  if line.is_ascii() { return @reader.add_line(line) }
  text = line.utf8() else return @reader.add_line(line)
  @reader.add_line(with_ascii_spaces_by_quotes(text, @reader.is_mid_row()))
}

fn Rows.error(self, kind: csv.ErrorKind) -> BadCsv {
  BadCsv { line: @reader.line, reason: "{kind.message()}" }
}

pub fn is_line_break(c: Char) -> Bool { c is '\n'..='\r' | '\u{85}' | '\u{2028}' | '\u{2029}' }

// Any of Unicode's spaces counts, and so does a tab.
fn is_padding(c: Char) -> Bool { c.is_space() and not is_line_break(c) }

fn trim_spaces(cell: Str) -> Text { unicode.trim_where(cell, is_padding) }

// Puts one ASCII space in place of any spaces just outside a quote. Leaving them out instead would
// make one cell of `"a" "b"`.
fn with_ascii_spaces_by_quotes(line: Str, starts_in_quotes: Bool) -> Text {
  var plain = "", spaces = "", is_in_quotes = starts_in_quotes
  for c in line.chars {
    if is_padding(c) and not is_in_quotes {
      spaces.push_char(c)
      continue
    }

    is_beside_quote = c == '"' or plain.ends_with("\"")
    if is_beside_quote and not spaces.is_empty() { plain.push(' ') } else { plain.add(spaces) }
    spaces.clear()
    plain.push_char(c)
    if c == '"' { is_in_quotes = not is_in_quotes }
  }

  plain  // Any spaces that are left over come after the last cell.
}
