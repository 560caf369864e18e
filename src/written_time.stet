// Reads times and offsets as the input files write them.
import time
import ./clocks { ClockTime, Clocks, Offset, seconds_per_day }
import ./zone { Zone }

// The number that two digits at `at` spell.
spec fn two_digits(text: [u8], at: Int) -> Int? {
  if at < 0 or at + 2 > text.size { return none }
  (tens, ones) = (text[at] - 48, text[at + 1] - 48)
  if 0 <= tens <= 9 and 0 <= ones <= 9 { 10 * tens + ones } else { none }
}

// The seconds after midnight that HH:MM or HH:MM:SS stands for, or none for any other text.
pub spec fn written_clock(text: [u8]) -> Int? {
  if not (text.size == 5 or (text.size == 8 and text[5] == ':')) or text[2] != ':' { return none }
  hours = two_digits(text, 0) else return none
  minutes = two_digits(text, 3) else return none
  seconds = (if text.size == 8 { two_digits(text, 6) } else { some(0) }) else return none
  total = 3600 * hours + 60 * minutes + seconds
  if minutes < 60 and seconds < 60 and total <= 86_400 { total } else { none }
}

// The seconds ahead of UTC that an offset stands for.
pub spec fn written_offset(text: [u8]) -> Int? {
  if text == "Z" { return 0 }
  if text.is_empty() or not (text[0] == '+' or text[0] == '-') { return none }
  size = written_clock(text[1..]) else return none
  if size == 86_400 { none } else if text[0] == '+' { size } else { -size }
}

// Reads HH:MM or HH:MM:SS as seconds after midnight. 24:00 is the end of the day.
pub fn parse_clock(text: Str) -> Int? {
  claim result == written_clock(text)

  if text == "24:00" or text == "24:00:00" { return seconds_per_day }
  if text.contains(".") { return none }
  (try time.TimeOfDay.parse(text)).ms_since_midnight() / 1000
}

// Reads an offset such as +01:00, -03:30 or Z.
pub fn parse_offset(text: Str) -> Offset? {
  claim result == written_offset(text)

  if text == "Z" { return 0 }
  if text.strip_prefix("+") is some(ahead) { return Offset.of(try parse_clock(ahead)) }
  Offset.of(-(try parse_clock(try text.strip_prefix("-"))))
}

// A date and a time, with the offset if one was written. `fraction` is the digits after the
// seconds' decimal point, without the zeros at their end. So it's empty for a whole second, and two
// fractions compare as their texts do. `has_minus` tells the offset -00:00 from +00:00.
pub data Stamp { day: Int, time: ClockTime, fraction: Text, offset: Offset?, has_minus: Bool }

// A written time is a date, a T or a space, a clock time, and then perhaps a fraction and an
// offset. These say where its parts meet.
spec fn clock_end(text: [u8]) -> Int {
  if text.size > 16 and text[16] == ':' { 19 } else { 16 }
}

spec fn offset_at(text: [u8]) -> Int {
  if text.size < 11 { return text.size }
  found = text[11..].find_where(byte => byte == '+' or byte == '-' or byte == 'Z')
  11 + (found else text.size - 11)
}

// Its date and clock time, as seconds after the midnight that began 1970 on the same clocks.
spec fn written_local(text: [u8]) -> Int? {
  if text.size < clock_end(text) or not (text[10] == 'T' or text[10] == ' ') { return none }
  date = time.parsed_date(text[..10]) else return none
  clock = written_clock(text[11..clock_end(text)]) else return none
  time.epoch_day(date) * 86_400 + clock
}

// The digits after its decimal point, if it has one.
spec fn written_fraction(text: [u8]) -> [u8] {
  if 20 <= offset_at(text) { text[20..offset_at(text)] } else { [] }
}

pub spec fn is_written_time(text: [u8]) -> Bool {
  if written_local(text) is none { return false }
  if offset_at(text) < text.size and written_offset(text[offset_at(text)..]) is none {
    return false
  }

  if offset_at(text) == clock_end(text) { return true }
  are_digits(written_fraction(text))
    and text[16] == ':'
    and text[19] == '.'
    and text[11..19] != "24:00:00"
}

spec fn are_digits(text: [u8]) -> Bool {
  text.size > 0 and every byte in text { '0' <= byte <= '9' }
}

// Whether a written time is part of the way through its second.
pub spec fn has_fraction(text: [u8]) -> Bool {
  any digit in written_fraction(text) { digit != '0' }
}

// Whether clocks with the written offset, or else the local ones, show a written time at `second`.
spec fn is_shown_at(text: [u8], clocks: Clocks, second: Int) -> Bool {
  offset = if offset_at(text) < text.size {
    written_offset(text[offset_at(text)..])
  } else {
    some(Int(clocks.offsets.at(second)))
  }

  offset is some(ahead) and written_local(text) == second + ahead
}

// Whether a written time's offset, if it has one, is UTC or one of the zone's. -00:00 is neither,
// since 20:00-00:00 is a span.
spec fn suits_zone(text: [u8], clocks: Clocks) -> Bool {
  ahead = written_offset(text[offset_at(text)..]) else return true
  if ahead == 0 { text[offset_at(text)] != '-' } else { clocks.has_offset(ahead) }
}

// Whether a written time falls in `second`, and can't mean any other.
pub spec fn falls_in(text: [u8], clocks: Clocks, second: Int) -> Bool {
  is_written_time(text)
    and suits_zone(text, clocks)
    and every shown: Int { is_shown_at(text, clocks, shown) == (shown == second) }
}

// Whether a written time has an offset, and stands for the very start of `second`.
pub spec fn is_exactly(text: [u8], second: Int) -> Bool {
  is_written_time(text)
    and not has_fraction(text)
    and written_offset(text[offset_at(text)..]) is some(ahead)
    and written_local(text) == second + ahead
}

// Reads a time such as 2026-03-29T01:00, 2026-03-29 01:00:30.5 or 2026-03-29T02:00+01:00.
pub fn Stamp.parse(text: Str) -> Stamp? {
  claim (result is not none) == is_written_time(text)
  claim if result is some(stamp) {
    written_local(text) == stamp.day * 86_400 + stamp.time
      and stamp.offset == written_offset(text.bytes[offset_at(text)..])
      and stamp.fraction.is_empty() == not has_fraction(text)
      and stamp.has_minus == (text.bytes.get(offset_at(text)) == '-')
  }

  (date_text, after_date) = text.cut(if text.contains("T") { 'T' } else { ' ' })
  date = try time.Date.parse(date_text)
  rest = try after_date

  offset_start = rest.find_in(offset_starts) else rest.size
  offset = if offset_start == rest.size {
    none
  } else {
    some(try parse_offset(rest[offset_start..]))
  }

  (clock_text, after_point) = rest[..offset_start].cut('.')
  seconds = try parse_clock(clock_text)
  var fraction = ""
  if after_point is some(digits) {
    if clock_text.count(":") != 2 or seconds == seconds_per_day { return none }
    fraction = try parse_fraction(digits)
  }

  day = date.day_number() + seconds / seconds_per_day
  has_minus = rest.get(offset_start) == '-'
  Stamp { day, time: seconds % seconds_per_day, fraction, offset, has_minus }
}

fn parse_fraction(digits: Str) -> Text? {
  claim (result is not none) == are_digits(digits)
  claim if result is some(fraction) {
    fraction.is_empty() == every digit in digits.bytes { digit == '0' }
  }

  if digits.is_empty() or not digits.bytes.all(digit => digit.is_digit()) { return none }
  last = digits.bytes.find_last_where(digit => digit != '0') else return ""
  digits[..=last]
}

const offset_starts = ascii_set("+-Z")

// Returns the second that the stamp falls in, or none if it doesn't have an offset.
pub fn Stamp.second_by_offset(self) -> Int? {
  claim (result is none) == (@offset is none)
  claim if result is some(second) and @offset is some(ahead) {
    second + ahead == @day * 86_400 + @time
  }

  @day * seconds_per_day + @time - try @offset
}

// Whether its offset, if it has one, is UTC or one of the zone's. Any other is most likely the end
// of a span, as in 20:00-23:00 or 20:00-00:00.
pub fn Stamp.suits(self, zone: Zone) -> Bool {
  offset = @offset else return true
  if offset == 0 { not @has_minus } else { zone.has_offset(offset) }
}

// Why a local time doesn't name one second.
pub table Unclear | message: Str {
  skipped         | "never happened, since the clocks skipped it"
  repeated        | "happened more than once, since the clocks went back, so add its UTC offset"
}

spec fn Stamp.is_on(self, clocks: Clocks, second: Int) -> Bool {
  clocks.day_at(second) == @day and clocks.time_at(second) == @time
}

// Returns the second that the stamp falls in. Without an offset, it's a time on the local clocks.
pub fn Stamp.second(self, clocks: Clocks) -> Int {
  claim if @offset is some(ahead) { succeeds and result + ahead == @day * 86_400 + @time }

  // A local time is never guessed at, and is only refused for the reason that's given.
  claim if succeeds and @offset is none {
    every second: Int { @is_on(clocks, second) == (second == result) }
  }

  claim if fails :skipped {
    every second: Int { not @is_on(clocks, second) }
  }

  claim if fails :repeated {
    any first: Int {
      any again: Int {
        first < again and @is_on(clocks, first) and @is_on(clocks, again)
      }
    }
  }

  if @second_by_offset() is some(second) { return second }
  match clocks.seconds_showing(@day, @time) {
    [] => fail Unclear.skipped
    [only] => only
    else => fail Unclear.repeated
  }
}
