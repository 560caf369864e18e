// Spaces and invisible characters around a cell, and rows that have nothing else.
import server/scenarios
import /src/main { ExampleFile, expect_same_report, refusal }
import ./towns { one_plain_lamp, report_of }

const invisible = "\u{200b} \u{200c}\u{200d}\u{a0}\u{2060}\u{feff}\t\u{ad}"
const spaces: List<Text> = [" ", "\t", "\u{a0}", "\u{2009}", "\u{202f}", "\u{3000} ", invisible]

test "no kind of space around any cell changes the report" with scenarios {
  (file, space) = (each(ExampleFile.all), spaces[each(0..spaces.size)])
  var rows = file.rows()
  (row, column) = (each(0..rows.size), each(0..rows[0].size))
  rows[row][column] = "{space}{rows[row][column]}{space}"
  expect_same_report(file, rows)
}

test "no blank row, wherever it is and however wide, changes the report" with scenarios {
  file = each(ExampleFile.all)
  var rows = file.rows()
  width = each(1, rows[0].size, rows[0].size + 1)
  rows.insert(each(0..=rows.size), List.filled(width, Text(each("", " ", "\u{a0}", invisible))))
  expect_same_report(file, rows)
}

test "an invisible character doesn't bill a lamp twice, or hide it from its outages"
    with scenarios {
  lamps = "lamp,latitude,longitude,watts,schedule\nA,51.5,0,100,\nA\u{200b},51.5,0,100,\n"
  rows: List<Text> = [
    "lamp,start\u{200b},end,cause",
    "A\u{200b},2026-10-24 02:00,2026-10-24 03:00,\"storm, then flood\"",
    "\u{2060} A \u{feff},2026-10-24 20:00\u{200b},2026-10-24 23:00,\"\"\"\"",
  ]
  expected = """
    A,2026-10-24,07:04:57,18:22:32,8.7069,0.870694,
    A,total,,,8.7069,0.870694,
    ,total,,,8.7069,0.870694,all lamps
    """
  expect one_plain_lamp().with_file(:lamps, lamps).bill("2026-10-24")
    == refusal(`lamps.csv: the lamp "A" is listed twice, on line 3`)
  expect one_plain_lamp().with_file(:outages, "{rows.join("\n")}\n").bill("2026-10-24")
    == report_of(expected)
}
