// Which columns a file may have.
import server/scenarios { run_command, write_file }
import /src/main { ExampleFile, all_files, expect_same_report, october, with_tool }

test "no other columns, wherever they are and whatever their names, change the report"
    with scenarios {
  file = each(ExampleFile.all)
  var rows = file.rows()
  (column, heading) = (each(0..=rows[0].size), each("", " ", "note"))
  for index in 0..rows.size {
    cell = if index == 0 { heading } else { "7" }
    rows[index].insert(column, cell)
    rows[index].push(cell)
  }

  expect_same_report(file, rows)
}

// The other side of that: what can't be ignored mustn't be.
test "a needed column that's there twice, or a row of the wrong width, is refused" with scenarios {
  file = each(ExampleFile.all)
  var rows = file.rows()
  column = each(0..rows[0].size)
  match each(0..3) {
    0 => for edit row in rows { row.push(" {row[column]}") }
    1 => rows[1].insert(column, "")
    else => _ = rows[1].remove(column)
  }

  with_tool(() => {
    write_file(file.path, rows.map(row => row.join(",")).join("\n"))
    outcome = run_command("{all_files} {october}")
    expect outcome.exit_code == 2 and outcome.stdout == ""
  })
}
