// Times in a show, which are counted in seconds from an act's curtain-up.

// The longest act runs for six hours.
pub type Seconds = Int where 0 <= it <= 21_600

// A time as people write it, such as 12:30 or 1:02:30.
pub data ShowTime { seconds: Seconds }

pub ShowTime is Shown {
  fn text(self) -> Text { clock(@seconds) }
}

pub ShowTime is FromText {
  misfit = "must be minutes and seconds, such as 12:30"

  // A bare number isn't read, since it could mean minutes or seconds.
  fn read(text: Str) -> ShowTime? {
    total = match text.split(':').list() {
      [minutes, seconds] => try part(minutes, 360) * 60 + try sixtieths(seconds)
      [hours, minutes, seconds] =>
        try part(hours, 6) * 3_600 + try sixtieths(minutes) * 60 + try sixtieths(seconds)
      else => return none
    }

    ShowTime { seconds: try Seconds.of(total) }
  }
}

fn part(digits: Str, most: Int) -> Int? {
  number = try digits.parse_digits(10)
  if number <= most { number } else { none }
}

// It takes two digits, since 12:3 could be a slip for 12:03 or for 12:30.
fn sixtieths(digits: Str) -> Int? {
  if digits.size == 2 { part(digits, 59) } else { none }
}

pub fn clock(seconds: Int) -> Text {
  (minutes, rest) = (seconds / 60, (seconds % 60).zero_pad(2))
  if minutes < 60 {
    "{minutes}:{rest}"
  } else {
    "{minutes / 60}:{(minutes % 60).zero_pad(2)}:{rest}"
  }
}
