// Reads times and offsets as the input files write them.
import time
import ./clocks { ClockTime, Clocks, Offset, seconds_per_day }

// Reads HH:MM or HH:MM:SS as seconds after midnight. 24:00 is the end of the day.
pub fn parse_clock(text: Str) -> Int? {
  if text == "24:00" or text == "24:00:00" { return seconds_per_day }
  if text.contains(".") { return none }
  (try time.TimeOfDay.parse(text)).ms_since_midnight() / 1000
}

// Reads an offset such as +01:00, -03:30 or Z.
pub fn parse_offset(text: Str) -> Offset? {
  if text == "Z" { return 0 }
  if text.strip_prefix("+") is some(ahead) { return Offset.of(try parse_clock(ahead)) }
  Offset.of(-(try parse_clock(try text.strip_prefix("-"))))
}

// A date and a time, with the offset if one was written. `fraction` is the digits after the
// seconds' decimal point, without the zeros at their end. So it's empty for a whole second, and two
// fractions compare as their texts do.
pub data Stamp { day: Int, time: ClockTime, fraction: Text, offset: Offset? }

// Reads a time such as 2026-03-29T01:00, 2026-03-29 01:00:30.5 or 2026-03-29T02:00+01:00.
pub fn Stamp.parse(text: Str) -> Stamp? {
  (date_text, after_date) = text.cut(if text.contains("T") { 'T' } else { ' ' })
  date = try time.Date.parse(date_text)
  rest = try after_date

  offset_start = rest.find_in(offset_starts) else rest.size
  offset = if offset_start == rest.size {
    none
  } else {
    some(try parse_offset(rest[offset_start..]))
  }

  (clock_text, after_point) = rest[..offset_start].cut('.')
  seconds = try parse_clock(clock_text)
  var fraction = ""
  if after_point is some(digits) {
    if clock_text.count(":") != 2 or seconds == seconds_per_day { return none }
    fraction = try parse_fraction(digits)
  }

  day = date.day_number() + seconds / seconds_per_day
  Stamp { day, time: seconds % seconds_per_day, fraction, offset }
}

fn parse_fraction(digits: Str) -> Text? {
  if digits.is_empty() or not digits.bytes.all(digit => digit.is_digit()) { return none }
  last = digits.bytes.find_last_where(digit => digit != '0') else return ""
  digits[..=last]
}

const offset_starts = ascii_set("+-Z")

// Returns the second that the stamp falls in, or none if it doesn't have an offset.
pub fn Stamp.second_by_offset(self) -> Int? { @day * seconds_per_day + @time - try @offset }

// Why a local time doesn't name one second.
pub table Unclear | message: Str {
  skipped         | "never happened, since the clocks skipped it"
  repeated        | "happened more than once, since the clocks went back, so add its UTC offset"
}

// Returns the second that the stamp falls in. Without an offset, it's a time on the local clocks.
pub fn Stamp.second(self, clocks: Clocks) -> Int {
  // A local time is never guessed at.
  claim if succeeds and @offset is none {
    every second: Int {
      (clocks.day_at(second) == @day and clocks.time_at(second) == @time) == (second == result)
    }
  }

  if @second_by_offset() is some(second) { return second }
  match clocks.seconds_showing(@day, @time) {
    [] => fail Unclear.skipped
    [only] => only
    else => fail Unclear.repeated
  }
}
