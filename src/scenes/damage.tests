// Files that are damaged, cut short or in another encoding.
import server/scenarios { CommandResult, run_command, write_file }
import /src/main { ExampleFile, all_files, october, refusal, with_tool }
import ./towns { Town, one_plain_lamp }

fn expect_whole_report_or_none(file: ExampleFile, contents: [u8]) {
  with_tool(() => {
    write_file(file.path, contents)
    outcome = run_command("{all_files} {october}")
    if outcome.exit_code == 0 {
      expect outcome.stdout.ends_with(",all lamps\n") and outcome.stderr == ""
    } else {
      expect outcome.exit_code == 2 and outcome.stdout == ""
    }
  })
}

// Changes one byte of a file, or cuts the file there.
test "a damaged file gives a whole report or none" (file: ExampleFile, position: u16, new_byte: u8?)
    with scenarios {
  var contents = copy file.contents.bytes
  index = Int(position) % contents.size
  if new_byte is some(byte) { contents[index] = byte } else { contents.truncate(index) }
  expect_whole_report_or_none(file, contents)
}

// Few of those random files are accepted, so this makes sure that some are.
test "a file that's cut short anywhere gives a whole report or none" with scenarios {
  file = each(ExampleFile.all)
  expect_whole_report_or_none(file, file.contents.bytes[..each(0..file.contents.size)])
}

fn not_utf8(file: ExampleFile, line: Int) -> CommandResult {
  refusal("{file.path}: it isn't UTF-8 text, on line {line} (save the file as UTF-8)")
}

test "a note that isn't UTF-8 is refused with its line" with scenarios {
  var contents = copy "lamp,start,end,cause\nA,2026-10-24 20:00,,by the caf".bytes
  contents.append([0xe9, '\n'])
  expect one_plain_lamp().with_file(:outages, contents).bill("2026-10-24") == not_utf8(:outages, 2)
}

// An accent from another encoding, a character that's cut short, and half of a UTF-16 pair.
const bad_bytes: List<List<u8>> = [[0xe9], [0xe2, 0x80], [0xed, 0xa0, 0x80]]

test "in any file, the first line that isn't UTF-8 is named" with scenarios {
  (file, line_end) = (each(ExampleFile.all), each("\n", "\r\n"))
  bad = bad_bytes[each(0..bad_bytes.size)]
  var lines = "\u{a0}\n\n{file.contents}".lines().map(line => copy line.bytes)
  first = each(0..lines.size)
  lines[first] = if each(false, true) { bad + lines[first] } else { lines[first] + bad }
  for edit later in lines[first + 1..] { later.extend(bad) }
  with_tool(() => {
    write_file(file.path, lines.join(line_end.bytes))
    expect run_command("{all_files} {october}") == not_utf8(file, first + 1)
  })
}

test "watts whose digits a spreadsheet has dropped are refused" with scenarios {
  expect Town { lamps: "A,51.5,0,1500,\nB,51.5,0,1.5E+03," }.bill("2026-10-24")
    == refusal("lamps.csv: watts: must be a number with at most 3 decimal places, on line 3")
}
