// Quotes, ditto marks, and cells that run over a line break.
import csv
import server/scenarios { CommandResult, run_command, write_file }
import /src/inputs/mistakes { Mistake }
import /src/inputs/readers { outages_in }
import /src/main { ExampleFile, all_files, october, refusal, with_tool }
import /src/outages { Outage }
import ./towns { one_plain_lamp }

fn runs_over(file: ExampleFile, line: Int) -> CommandResult {
  advice = `keep notes on one line, and write a ditto mark as """"`
  refusal("{file.path}: a quote isn't closed, on line {line} ({advice})")
}

test "ditto marks and a short row don't lose an outage or a lamp" with scenarios {
  outages = """
    lamp,start,end,cause,crew
    A,2026-10-24 02:00,2026-10-24 03:00,"
    A,2026-10-24 20:00,2026-10-24 23:00,",Bob
    """
  lamps = """
    lamp,latitude,longitude,watts,schedule,street,crew
    A,51.5,0,100,,"
    B,51.5,0,100,,",Bob
    """
  expect one_plain_lamp().with_file(:outages, "{outages}\n").bill("2026-10-24")
    == runs_over(:outages, 2)
  expect one_plain_lamp().with_file(:lamps, "{lamps}\n").bill("2026-10-24") == runs_over(:lamps, 2)
}

test "a proper note of two lines is refused too" with scenarios {
  rows = "A,51.5,0,100,,\nB,51.5,0,100,,\"Reported by\nJ Smith\"\n"
  expect one_plain_lamp()
      .with_file(:lamps, "lamp,latitude,longitude,watts,schedule,note\n{rows}")
      .bill("2026-10-24")
    == runs_over(:lamps, 3)
}

test "no cell of any file may run over a line break, even in the header or a blank row"
    with scenarios {
  (file, line_break) = (each(ExampleFile.all), each("\n", "\r\n", "\r"))
  var rows = file.rows()
  for edit row in rows { row.push("note") }
  rows.insert(0, [""])
  rows.push(["", " "])
  at = each(0..rows.size)
  column = each(0..rows[at].size)
  rows[at][column] = "\"{rows[at][column]}{line_break}\""
  with_tool(() => {
    write_file(file.path, rows.map(row => row.join(",")).join("\n"))
    expect run_command("{all_files} {october}") == runs_over(file, at + 1)
  })
}

test "a ditto mark is refused on its own line, whatever comes below it" with scenarios {
  (gap, line_end) = (each(0..=2), each("\n", "\r\n"))
  below = each("", `"`, `",Bob`, `"storm, then flood",`, `pole 6" high,`, `"""",`)
  row = "A,2026-10-24 02:00,2026-10-24 03:00"
  text = "lamp,start,end,cause,crew\n{"\n".repeat(gap)}{row},{each(`"`, `",Bob`)}\n{row},{below}\n"
  expect one_plain_lamp().with_file(:outages, text.replace("\n", line_end)).bill("2026-10-24")
    == runs_over(:outages, 2 + gap)
}

// To a CSV reader, the first ditto mark opens a quoted cell and the second closes it.
test "ditto marks don't hide a row" {
  rows = "b,2026-10-24 20:00,,\"\na,2026-10-24 20:00,,\"\n"
  expect outages_in("lamp,start,end,cause\nb,2026-10-23 20:00,,storm\n{rows}") fails Mistake {
    message: `a quote isn't closed, on line 3 (keep notes on one line, and write a ditto mark as """")`,
  }
}

// What a clerk may type in a column that's ignored, and whether that's a whole cell on one line.
table Remark | typed: Str                           | is_whole: Bool {
  empty      | ""                                   | true
  plain      | "storm"                              | true
  quoted     | `"storm, then flood"`                | true
  two_lines  | "\"storm, then flood\nfuse, cable\"" | false
  safe_ditto | `""""`                               | true
  ditto      | `"`                                  | false
  unclosed   | `"storm, then flood`                 | false
  inches     | `pole 6"`                            | false
}

test "whatever the remarks are, a file gives every outage that was typed or is refused" {
  (column, line_end) = (each(0..=3), each("\n", "\r\n"))
  remarks = [each(Remark.all), each(Remark.all), each(Remark.all)]
  var rows: List<List<Text>> = [
    ["lamp", "start", "end"],
    ["a", "1970-01-01 00:01", "1970-01-01 00:02"],
    ["a", "1970-01-01 00:03", "1970-01-01 00:04"],
  ]
  for index, remark in remarks { rows[index].insert(column, remark.typed) }

  found = outages_in(rows.map(row => row.join(",")).join(line_end)) catch _ {
    expect not remarks.all(remark => remark.is_whole)
    return
  }

  expect remarks.all(remark => remark.is_whole)
  expect found == [Outage { start: 60, end: 120 }, Outage { start: 180, end: 240 }]
}

test "any other line that isn't CSV is named too" {
  row = each(`a,6",`, `a,"6"7,`, "\u{feff}\"a\",,", "a,\r,", "a,,\r", "a,,\r\r\n")
  text = "\u{feff}lamp,start,end\r\n\n{row}"
  expect csv.rows(text, ',') fails csv.ParseError { line: 3, .. }
  expect outages_in(text) fails csv.ParseError { line: 3, .. }
}
