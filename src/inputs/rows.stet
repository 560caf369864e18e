// Reads a CSV file as rows, a line at a time. Each of the five files' readers starts from here.
import csv
import unicode
import ./mistakes { BadRow, Mistake, with_line }

// Returns a file's bytes as text, or names the first line that isn't UTF-8.
pub fn as_text(bytes: [u8]) -> Str {
  if bytes.utf8() is some(text) { return text }
  at = bytes.find_invalid_utf8() else panic("the bytes aren't UTF-8")
  line = bytes[..at].count(byte => byte == '\n') + 1
  fail Mistake { message: with_line("it isn't UTF-8 text", line) + " (save the file as UTF-8)" }
}

// The cells of each line of a file. A row is one line, whatever quotes it has.
spec fn lines_in(text: [u8]) -> List<List<List<u8>>> {
  csv.without_bom(text, true).line_list().map(line => csv.cells_of(line, ','))
}

pub spec fn rows_in(text: [u8]) -> List<List<List<u8>>> { below_header(lines_in(text)) }

// The header is the first row that isn't blank.
spec fn below_header(rows: [List<List<u8>>]) -> List<List<List<u8>>> {
  first = rows.first() else return []
  if is_blank_row(first) { below_header(rows[1..]) } else { rows[1..] }
}

spec fn is_blank_row(cells: [List<u8>]) -> Bool {
  every cell in cells { is_blank_cell(cell) }
}

// The standard blanks lack the soft hyphen.
spec fn is_blank_cell(cell: [u8]) -> Bool {
  every char in utf8_chars(cell) { is_blank_char(char) or char == 0xad }
}

// Whether each row that isn't blank has been decoded. The readers' claims go on from there, and say
// what became of each decoded row. Which cell goes in which field is only tested.
pub spec fn has_decoded<T: csv.Csv + Owned>(rows: [List<List<u8>>]) -> Bool {
  every cells in rows {
    is_blank_row(cells)
      or any decode_row<T>(row, _, _) returned _ { csv.has_same_cells([row], [cells]) }
  }
}

// Returns a line's cells. The csv module is given one line at a time, or it would make one row of
// all the lines between two stray quotes, such as ditto marks.
fn split_line(text: Str, line: Size) -> List<Text> {
  claim if succeeds { csv.has_same_cells([result], [csv.cells_of(text, ',')]) }

  // Unlike the other readers, this one doesn't take the line for the start of a file.
  var reader = csv.reader_with_blank_lines(text, ',')
  has_row = reader.next() catch wrong {
    if wrong.kind is :unclosed_quote { fail runs_over(line) }
    fail csv.ParseError { ..wrong, line }
  }

  if not has_row { return [""] }

  // An editor may show a lone CR as a line break, so one in quotes could hide a row too.
  if reader.row.any(cell => cell.has('\r')) { fail runs_over(line) }
  reader.row
}

fn runs_over(line: Int) -> Mistake {
  advice = `keep notes on one line, and write a ditto mark as """"`
  Mistake { message: with_line("a quote isn't closed", line) + " ({advice})" }
}

// Spaces are ignored around a cell, and so are the invisible characters that come with pasted text.
fn is_padding(char: Char) -> Bool {
  claim result == (is_blank_char(Int(char)) or Int(char) == 0xad)

  char.is_space() or char is '\u{200b}'..='\u{200d}' | '\u{2060}' | '\u{feff}' | '\u{ad}'
}

fn trim(cell: Str) -> Str { unicode.trim_where(cell, is_padding) }

fn is_all_padding(cell: Str) -> Bool {
  claim result == is_blank_cell(cell)

  for char in cell.chars {
    if not is_padding(char) { return false }
  }

  true
}

// Returns the names of the columns, and the position of the line below them. There are no names if
// the whole file is blank.
fn read_header(lines: [Str]) -> (List<Text>, Int) {
  spec rows = lines.map(line => csv.cells_of(line, ','))
  claim if succeeds {
    0 <= result.1 <= lines.size and rows[result.1..] == below_header(rows)
  }

  for at, text in lines {
    invariant below_header(rows[at..]) == below_header(rows)

    cells = split_line(text, at + 1)
    if cells.all(cell => is_all_padding(cell)) { continue }
    return (cells.map(name => trim(name).lower_ascii()), at + 1)
  }

  ([], lines.size)
}

// Returns the position of each field's column. Each has to be there, or a file with no header would
// lose its only row and not be noticed.
fn find_columns<T: csv.Csv>(header: [Text]) -> List<Int> {
  csv.column_names<T>().map(column => {
    if header.count(name => name == column) > 1 {
      fail Mistake { message: "the header has more than one column \"{column}\"" }
    }

    header.find(column) else fail Mistake { message: "the header has no column \"{column}\"" }
  })
}

// The csv module only decodes a row that it has read, and only trims ASCII spaces. So it's given a
// small file with just these columns, already trimmed.
pub fn decode_row<T: csv.Csv + Owned>(row: List<Text>, columns: [Int], line: Int) -> T {
  var out = csv.Writer.for_programs(',')
  out.write_row(csv.column_names<T>())
  out.write_row(columns.map(at => Text(trim(row[at]))))
  trimmed = out.take_text()

  var reader = csv.named_reader(trimmed, ',')
  if not reader.next() { panic("a row of several cells isn't a blank line") }
  reader.decode<T>() catch wrong { fail csv.RecordError { ..wrong, line } }
}

// Passes on each row and its line. Columns are found by name, in any order or case, and other
// columns are ignored.
pub fn each_row<T: csv.Csv + Owned>(text: Str, handle: fn(T, Int) fails BadRow) {
  claim if succeeds { has_decoded<T>(rows_in(text)) }
  claim before decode_row<T>(row, _, _) {
    any cells in rows_in(text) { csv.has_same_cells([row], [cells]) }
  }

  lines = text.lines()
  (header, first) = read_header(lines)
  columns = find_columns<T>(header)
  prove lines_in(text) == lines.map(line => csv.cells_of(line, ','))

  for at in first..lines.size {
    invariant has_decoded<T>(rows_in(text)[..at - first])

    line = at + 1
    cells = split_line(lines[at], line)
    prove csv.has_same_cells([cells], [rows_in(text)[at - first]])
    if cells.all(cell => is_all_padding(cell)) { continue }
    if cells.size != header.size { fail csv.ParseError { line, kind: :wrong_cell_count } }

    row = decode_row<T>(cells, columns, line)
    handle(row, line) catch bad { fail bad.on_line(line) }
  }
}
