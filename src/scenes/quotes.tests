// Quotes, ditto marks, and cells that run over a line break.
import server/scenarios { CommandResult, run_command, write_file }
import /src/main { ExampleFile, all_files, october, refusal, with_tool }
import ./towns { one_plain_lamp }

fn runs_over(file: ExampleFile, line: Int) -> CommandResult {
  advice = `keep notes on one line, and write a ditto mark as """"`
  refusal("{file.path}: a quote isn't closed, on line {line} ({advice})")
}

test "ditto marks and a short row don't lose an outage or a lamp" with scenarios {
  outages = """
    lamp,start,end,cause,crew
    A,2026-10-24 02:00,2026-10-24 03:00,"
    A,2026-10-24 20:00,2026-10-24 23:00,",Bob
    """
  lamps = """
    lamp,latitude,longitude,watts,schedule,street,crew
    A,51.5,0,100,,"
    B,51.5,0,100,,",Bob
    """
  expect one_plain_lamp().with_file(:outages, "{outages}\n").bill("2026-10-24")
    == runs_over(:outages, 2)
  expect one_plain_lamp().with_file(:lamps, "{lamps}\n").bill("2026-10-24") == runs_over(:lamps, 2)
}

test "a proper note of two lines is refused too" with scenarios {
  rows = "A,51.5,0,100,,\nB,51.5,0,100,,\"Reported by\nJ Smith\"\n"
  expect one_plain_lamp()
      .with_file(:lamps, "lamp,latitude,longitude,watts,schedule,note\n{rows}")
      .bill("2026-10-24")
    == runs_over(:lamps, 3)
}

test "no cell of any file may run over a line break, even in the header or a blank row"
    with scenarios {
  (file, line_break) = (each(ExampleFile.all), each("\n", "\r\n", "\r"))
  var rows = file.rows()
  for edit row in rows { row.push("note") }
  rows.insert(0, [""])
  rows.push(["", " "])
  at = each(0..rows.size)
  column = each(0..rows[at].size)
  rows[at][column] = "\"{rows[at][column]}{line_break}\""
  with_tool(() => {
    write_file(file.path, rows.map(row => row.join(",")).join("\n"))
    expect run_command("{all_files} {october}") == runs_over(file, at + 1)
  })
}

test "a ditto mark is refused on its own line, whatever comes below it" with scenarios {
  (gap, line_end) = (each(0..=2), each("\n", "\r\n"))
  below = each("", `"`, `",Bob`, `"storm, then flood",`, `pole 6" high,`, `"""",`)
  row = "A,2026-10-24 02:00,2026-10-24 03:00"
  text = "lamp,start,end,cause,crew\n{"\n".repeat(gap)}{row},{each(`"`, `",Bob`)}\n{row},{below}\n"
  expect one_plain_lamp().with_file(:outages, text.replace("\n", line_end)).bill("2026-10-24")
    == runs_over(:outages, 2 + gap)
}
