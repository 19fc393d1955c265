// Times of day, which are counted in minutes from the midnight that begins the day. The hours go on
// past 24, so 25:10 is ten past one on the next morning.

// A time or a duration in the planner's files. The most that HH:MM can express is 99:59.
pub type Minutes = Int where 0 <= it < 100 * 60

// Ends the message about a time that may have been meant for the next morning.
pub const midnight_hint = "(write 01:00 next day as 25:00)"

// Reads H:MM or HH:MM.
pub fn parse(text: Str) -> Minutes? {
  (hours_text, some(minutes_text)) = text.cut(':') else return none
  if hours_text.size > 2 or minutes_text.size != 2 { return none }
  hours = try hours_text.parse_digits(10)
  minutes = try minutes_text.parse_digits(10)
  if minutes >= 60 { return none }
  Minutes.of(hours * 60 + minutes)
}

pub fn text(time: Int) -> Text { "{(time / 60).zero_pad(2)}:{(time % 60).zero_pad(2)}" }

expect parse("6:05") == 365 and parse("25:10") == 1510
expect text(365) == "06:05" and text(6000) == "100:00"

test "only hours and minutes are a time" {
  expect parse(each("", "6", ":30", "6:5", "6:60", "-1:00", "+6:00", "100:00", "6:00:00")) is none
}

test "a time reads back as it's printed" (time: Minutes) { expect parse(text(time)) == time }
