// Which columns a file may have.
import server/scenarios { run_command, write_file }
import /src/main { ExampleFile, all_files, expect_same_report, files, october, with_tool }
import ./towns { report_of, zone_for_2026 }

test "no other columns, wherever they are and whatever their names, change the report"
    with scenarios {
  file = each(ExampleFile.all)
  var rows = file.rows()
  (column, heading) = (each(0..=rows[0].size), each("", " ", "note"))
  for index in 0..rows.size {
    cell = if index == 0 { heading } else { "7" }
    rows[index].insert(column, cell)
    rows[index].push(cell)
  }

  expect_same_report(file, rows)
}

// The other side of that: what can't be ignored mustn't be.
test "a needed column that's there twice, or a row of the wrong width, is refused" with scenarios {
  file = each(ExampleFile.all)
  var rows = file.rows()
  column = each(0..rows[0].size)
  match each(0..3) {
    0 => for edit row in rows { row.push(" {row[column]}") }
    1 => rows[1].insert(column, "")
    else => _ = rows[1].remove(column)
  }

  with_tool(() => {
    write_file(file.path, rows.map(row => row.join(",")).join("\n"))
    outcome = run_command("{all_files} {october}")
    expect outcome.exit_code == 2 and outcome.stdout == ""
  })
}

test "columns may be in any order or case, and lamps keep the order of their file" with scenarios {
  lamps = """
    Watts,Schedule,street,LAMP,longitude,latitude
    100,night,High St,B,0,51.5
    100,night,High St,A,0,51.5
    """
  windows = "percent,To,From,schedule\n50,01:30,23:00,night\n30,05:00,01:30,night"
  outages = """
    lamp,start,end
    A,2026-03-29 02:30,2026-03-29 04:00
    A,2026-03-29 00:30,2026-03-29 03:00
    """
  expected = """
    B,2026-03-29,06:08:42,20:01:58,9.1122,0.601222,23-hour day
    B,total,,,9.1122,0.601222,
    A,2026-03-29,06:08:42,20:01:58,6.6122,0.516222,23-hour day
    A,total,,,6.6122,0.516222,
    ,total,,,15.7244,1.117444,all lamps
    """
  with_tool(() => {
    write_file("lamps.csv", "{lamps}\n")
    write_file("zone.csv", "from,offset\n{zone_for_2026}\n")
    write_file("schedules.csv", "{windows}\n")
    write_file("outages.csv", "{outages}\n")
    expect run_command("{files} --from 2026-03-29 --to 2026-03-29 --angle 6") == report_of(expected)
  })
}
