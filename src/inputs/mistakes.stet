// What's wrong with one of the clerk's files. The first mistake stops the run, since skipping a row
// could change the bill.
import cli

// What's wrong with a file, and where. The readers may also fail with the csv module's own errors.
pub data Mistake { message: Text }

pub Mistake is Shown {
  fn text(self) -> Text { @message }
}

pub fn in_file(file: cli.File, problem: Str) -> Mistake {
  Mistake { message: "{file.text()}: {problem}" }
}

// What's wrong with the row that's being read. Its line is added later, as the csv module does.
pub data BadRow { message: Text }

pub fn BadRow.on_line(self, line: Int) -> Mistake { Mistake { message: with_line(@message, line) } }

// Names a line in the same words as the csv module's errors do.
pub fn with_line(subject: Str, line: Int) -> Text { "{subject}, on line {line}" }

pub fn misread(column: Str, cell: Str, expected: Str) -> BadRow {
  BadRow { message: "{column}: must be {expected}, but is \"{cell}\"" }
}

pub fn unlisted(lamp: Str) -> BadRow { BadRow { message: "--lamps has no lamp \"{lamp}\"" } }
