expect read_time(" 9:05 ") == 32_700
expect read_time("14:05:30") == 50_730
expect read_time("00:10 +1d") == 87_000
expect read_time("23:59-1d") == -60
expect time_text(-60) == "23:59 -1d"
expect time_text(87_001) == "00:10:01 +1d"

test "what isn't a time isn't guessed at" {
  typed =
    each("", "14", "24:00", "14:5", "14:60", "14:05:", "2:05pm", "1:00+", "1:00+1000d", "é:00")
  expect read_time(typed) is none
}

test "a range or a time zone isn't mistaken for a count of days" {
  expect read_time(each("14:05-10", "14:05-14:10", "14:05+01", "14:05 +01:00")) is none
}

expect read_length("5") == 300
expect read_length("90S") == 90
expect read_length("1h 30 minutes") == 5400
expect length_text(3690) == "1 h 1 min 30 s"
expect lengths_text(300, 600) == "5 to 10 min"
expect lengths_text(30, 120) == "30 s to 2 min"

test "what isn't a length isn't guessed at" {
  typed = each("", "m", "-5", "1.5", "5-10", "1h 30", "5 é", "1000d", "99999999999999999999")
  expect read_length(typed) is none
}

test "times and lengths read back as they're written" (time: Time, length: Seconds) {
  expect read_time(time_text(time)) == time
  expect read_length(length_text(length)) == length
}

test "no text makes a reader panic" (typed: Text) {
  _ = read_time(typed)
  _ = read_length("1{typed}")
  _ = read_offset("-{typed}")
}

expect read_offset("-2") == -120 and read_offset(" 3 ") == 180 and read_offset("+90s") == 90
expect read_offset("-5h 30m") == -19_800 and read_offset("− 5 h") == -18_000

test "what isn't an offset isn't guessed at" {
  expect read_offset(each("", "-", "--2", "+-2", "-+2", "2-", "1h -30m", "-1000d", "-05:00"))
    is none
}

test "an offset reads back as it's written" (offset: Offset) {
  expect read_offset(offset_text(offset)) == offset
}

const signs = [("", 1), ("+", 1), ("-", -1), (" − ", -1)]

test "a time zone in hours and minutes is never read as some other offset" {
  for (sign, direction) in signs {
    for minutes in 0..=14 * 60 by 15 {
      (hh, mm) = ((minutes / 60).zero_pad(2), (minutes % 60).zero_pad(2))
      for zone in ["{hh}{mm}", "{hh}:{mm}", "{hh}{mm}00", "{hh}h {mm}m"] {
        meant = direction * minutes * 60
        expect (read_offset("{sign}{zone}") else meant) == meant
      }
    }
  }
}

test "with no unit, an offset is just 0 to 999 minutes, written plainly, but a gap is any number" {
  for count in 0..2500 {
    for width in 1..=5 {
      typed = count.zero_pad(width)
      expect read_length(typed) == count * 60
      for (sign, direction) in signs {
        meant = direction * count * 60
        is_plain = count <= 999 and typed == "{count}"
        expect read_offset("{sign}{typed} ") == if is_plain { some(meant) } else { none }
        expect read_offset("{sign}{typed} min") == meant
      }
    }
  }
}
