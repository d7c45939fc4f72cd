// Times of day, lengths of time and offsets, as people type and read them.
import ../rules/facts { Offset, Seconds, Time }

must only panic explicitly

const minute = 60
const hour = 60 * minute
const day = 24 * hour

// Reads "14:05" or "14:05:30". An ending such as "+1d" or "-1d" moves it by whole days.
pub fn read_time(typed: Str) -> Time? {
  text = typed.trim()
  (time_of_day, sign, days) = if text.cut('+') is (start, some(rest)) {
    (start, 1, rest)
  } else if text.cut('-') is (start, some(rest)) {
    (start, -1, rest)
  } else {
    (text, 0, "0d")
  }

  day_count = try read_count(try days.strip_suffix("d"))
  Time.of((try read_time_of_day(time_of_day.trim())) + sign * day_count * day)
}

fn read_time_of_day(text: Str) -> Int? {
  (hours_text, some(rest)) = text.cut(':') else return none
  (minutes_text, seconds_text) = rest.cut(':')
  hours = try read_count(hours_text)
  if hours > 23 { return none }
  hours * hour
    + (try read_sixtieths(minutes_text)) * minute
    + (try read_sixtieths(seconds_text else "00"))
}

fn read_sixtieths(text: Str) -> Int? {
  count = try read_count(text)
  if text.trim().size == 2 and count < 60 { count } else { none }
}

// A count has to fit 32 bits, so that multiplying it by a unit can't overflow.
fn read_count(text: Str) -> Int? { Int(try u32.of(try text.trim().parse_digits(10))) }

pub fn time_text(time: Int) -> Text {
  (days, rest) = (time.floor_div(day), time.floor_mod(day))
  var text = "{(rest / hour).zero_pad(2)}:{(rest % hour / minute).zero_pad(2)}"
  if rest % minute != 0 { text += ":{(rest % minute).zero_pad(2)}" }
  if days != 0 {
    text += if days > 0 { " +{days}d" } else { " {days}d" }
  }

  text
}

table seconds_in(unit: Str) -> Int? {
  "s" or "sec" or "secs" or "second" or "seconds" => 1
  "m" or "min" or "mins" or "minute" or "minutes" => minute
  "h" or "hr" or "hrs" or "hour" or "hours" => hour
  "d" or "day" or "days"                    => day
  else                                      => none
}

const digits = ascii_set("0123456789")

// Reads "90s", "5 min" or "1h 30m". A bare number counts minutes.
pub fn read_length(typed: Str) -> Seconds? {
  if typed.is_blank() { return none }
  if read_count(typed) is some(minutes) { return Seconds.of(minutes * minute) }
  var rest = typed.trim(), total: Seconds = 0
  while not rest.is_empty() {
    unit_start = rest.bytes.skip(0, digits)
    unit_end = unit_start + rest.bytes[unit_start..].find_in_or_end(digits)
    count = try read_count(rest[..unit_start])
    unit = try seconds_in(rest[unit_start..unit_end].trim().lower_ascii())
    total = try Seconds.of(total + count * unit)
    rest = rest[unit_end..]
  }

  total
}

pub fn length_text(seconds: Int) -> Text {
  if seconds == 0 { return "0 min" }
  parts = [
    (seconds / day, "d"),
    (seconds % day / hour, "h"),
    (seconds % hour / minute, "min"),
    (seconds % minute, "s"),
  ]
  parts.filter(((count, _)) => count != 0).map(((count, unit)) => "{count} {unit}").join(" ")
}

// Reads a length with a sign, as in "-2", "+3" or "-5h 30m". The sign is for the whole length.
pub fn read_offset(typed: Str) -> Offset? {
  if could_be_time_zone(typed) { return none }
  (is_behind, rest) = cut_sign(typed)
  length = try read_length(rest)
  Offset(if is_behind { -length } else { length })
}

// Logs write a time zone as "-0500", "+1000" or "-05", which mustn't be taken for minutes.
pub fn could_be_time_zone(typed: Str) -> Bool {
  number = cut_sign(typed).1.trim()
  number.bytes.all(byte => byte.is_digit())
    and (number.size >= 4 or (number.size >= 2 and number.starts_with("0")))
}

// Gives whether there's a minus sign, and what follows any sign.
fn cut_sign(typed: Str) -> (Bool, Str) {
  text = typed.trim()
  if (text.strip_prefix("-") else text.strip_prefix("−")) is some(rest) { return (true, rest) }
  (false, text.strip_prefix("+") else text)
}

pub fn offset_text(offset: Offset) -> Text {
  if offset < 0 { "-{length_text(-offset)}" } else { length_text(offset) }
}

// Gives "5 min", "5 to 10 min" or "30 s to 2 min".
pub fn lengths_text(least: Int, most: Int) -> Text {
  if least == most { return length_text(most) }
  shares_unit = least % minute == 0 and most % minute == 0 and most < hour
  start = if shares_unit { "{least / minute}" } else { length_text(least) }
  "{start} to {length_text(most)}"
}
