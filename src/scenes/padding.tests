// Spaces and invisible characters around a cell, and rows that have nothing else.
import server/scenarios
import /src/inputs/readers { lamps_of, mistake_in, outages_in, schedules_of }
import /src/main { ExampleFile, expect_same_report, refusal }
import /src/outages { Outage }
import ./towns { one_plain_lamp, report_of }

const invisible = "\u{200b} \u{200c}\u{200d}\u{a0}\u{2060}\u{feff}\t\u{ad}"
const spaces: List<Text> = [" ", "\t", "\u{a0}", "\u{2009}", "\u{202f}", "\u{3000} ", invisible]

test "no kind of space around any cell changes the report" with scenarios {
  (file, space) = (each(ExampleFile.all), spaces[each(0..spaces.size)])
  var rows = file.rows()
  (row, column) = (each(0..rows.size), each(0..rows[0].size))
  rows[row][column] = "{space}{rows[row][column]}{space}"
  expect_same_report(file, rows)
}

test "no blank row, wherever it is and however wide, changes the report" with scenarios {
  file = each(ExampleFile.all)
  var rows = file.rows()
  width = each(1, rows[0].size, rows[0].size + 1)
  rows.insert(each(0..=rows.size), List.filled(width, Text(each("", " ", "\u{a0}", invisible))))
  expect_same_report(file, rows)
}

test "an invisible character doesn't bill a lamp twice, or hide it from its outages"
    with scenarios {
  lamps = "lamp,latitude,longitude,watts,schedule\nA,51.5,0,100,\nA\u{200b},51.5,0,100,\n"
  rows: List<Text> = [
    "lamp,start\u{200b},end,cause",
    "A\u{200b},2026-10-24 02:00,2026-10-24 03:00,\"storm, then flood\"",
    "\u{2060} A \u{feff},2026-10-24 20:00\u{200b},2026-10-24 23:00,\"\"\"\"",
  ]
  expected = """
    A,2026-10-24,07:04:57,18:22:32,8.7069,0.870694,
    A,total,,,8.7069,0.870694,
    ,total,,,8.7069,0.870694,all lamps
    """
  expect one_plain_lamp().with_file(:lamps, lamps).bill("2026-10-24")
    == refusal(`lamps.csv: the lamp "A" is listed twice, on line 3`)
  expect one_plain_lamp().with_file(:outages, "{rows.join("\n")}\n").bill("2026-10-24")
    == report_of(expected)
}

test "a no-break space after a name doesn't make another schedule or lamp" {
  rows = "night,22:00,23:00,50\nnight\u{a0},23:00,05:00,0"
  expect schedules_of(rows).keys() == ["night"]
  expect mistake_in(() => lamps_of("a,0,0,1,\na\u{a0},0,0,1,"))
    == `the lamp "a" is listed twice, on line 3`
  expect mistake_in(() => lamps_of("{each("\u{a0}", "\u{200b}")},0,0,1,"))
    == "the lamp has no name, on line 2"
}

const unseen: List<Text> = [
  "\u{200b}",
  "\u{200c}",
  "\u{200d}",
  "\u{2060}",
  "\u{feff}",
  "\u{ad}",
  " ",
]

test "any mix of spaces and invisible characters is ignored around a name, but not inside it" {
  mix = "{unseen[each(0..unseen.size)]}{unseen[each(0..unseen.size)]}"
  for name in ["{mix}é", "é{mix}"] {
    expect mistake_in(() => lamps_of("é,0,0,1,\n{name},0,0,1,"))
      == `the lamp "é" is listed twice, on line 3`
    expect mistake_in(() => schedules_of("é,22:00,23:00,50\n{name},22:00,23:00,0"))
      == `the schedule "é" has windows that overlap, on line 3`
  }

  expect mistake_in(() => lamps_of("{mix},0,0,1,")) == "the lamp has no name, on line 2"
  expect lamps_of("ab,0,0,1,{mix}\n{mix}\na{mix}b,0,0,1,").keys() == ["ab", "a{mix}b"]
}

test "names that only look alike are different lamps" {
  expect lamps_of("A,0,0,1,\n\u{410},0,0,1,\n\u{e9},0,0,1,\ne\u{301},0,0,1,").size == 4
}

test "a line of spaces, or two ignored columns with one name, isn't a mistake" {
  row = "a,1970-01-01 00:01,1970-01-01 00:02"
  text = each(
    "lamp,start,end\n{row}\n \n",
    ",,\nlamp,start,end\n{row}\n",
    "lamp,start,end,note,Note\n{row},fuse,storm\n",
  )
  expect outages_in(text) == [Outage { start: 60, end: 120 }]
}
