// The kitchen's clock, which counts whole minutes of one day.

pub const minutes_per_day = 1440

// Minutes since midnight.
pub type Minute = Int where 0 <= it < minutes_per_day

// Returns the minute as HH:MM.
pub fn show(minute: Minute) -> Text { "{(minute / 60).zero_pad(2)}:{(minute % 60).zero_pad(2)}" }

// A minute as a file gives it, such as "09:30".
pub data Time { minute: Minute }

pub Time is Shown {
  fn text(self) -> Text { show(@minute) }
}

pub Time is FromText {
  misfit = "must be a time from 00:00 to 23:59"

  fn read(text: Str) -> Time? {
    (hour_digits, some(minute_digits)) = text.cut(':') else return none
    if hour_digits.size > 2 or minute_digits.size != 2 { return none }
    hours = try hour_digits.parse_digits(10)
    minutes = try minute_digits.parse_digits(10)
    if hours > 23 or minutes > 59 { return none }
    Time { minute: Int(hours) * 60 + Int(minutes) }
  }
}

expect show(425) == "07:05"
expect Time.read("7:05") == Time { minute: 425 }

test "every minute reads back" (time: Time) { expect Time.read("{time}") == time }

test "what isn't a time of day is refused" {
  expect Time.read(each("", "7", "7:5", "24:00", "07:60", "-1:00", "07:00:00", ":30")) is none
}
