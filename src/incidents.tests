// A name is what `name` makes of the time that it spells.
fn slow_opened_from_name(text: Str) -> Moment? {
  if text.size != name_size or not text.is_ascii() { return none }
  opened = try time.parse("{text[..4]}-{text[4..6]}-{text[6..11]}:{text[11..13]}:{text[13..]}")
  if name(opened) == text { opened } else { none }
}

test "a name gives back its time" (day: time.DayNumber, time_of_day: time.TimeOfDay) {
  opened = time.Date.from_day_number(day).at(time_of_day)
  expect opened_from_name(name(opened)) == opened
}

test "a name with any one character changed is read as a slow parser reads it" {
  for whole in ["20280229T235950.999Z", "00000101T000000.000Z", "99991231T200059.010Z"] {
    for at in 0..name_size {
      for code in 0..256 {
        text = "{whole[..at]}{Char(u8(code))}{whole[at + 1..]}"
        for changed in [text[..], text.first_bytes(name_size)] {
          expect opened_from_name(changed) == slow_opened_from_name(changed)
        }
      }
    }
  }
}
