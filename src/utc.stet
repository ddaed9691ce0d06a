// Times to the second and days, both counted from the start of 1970 in UTC.
import time

// These cover the years 0 to 9999, which are the ones that RFC 3339 can write.
pub type Time = Int where -62_167_219_200 <= it <= 253_402_300_799
pub type Day = Int where -719_528 <= it <= 2_932_896

const seconds_per_day = 86_400

pub fn day_of(at: Time) -> Day {
  claim result * 24 * 60 * 60 <= at < (result + 1) * 24 * 60 * 60

  at.floor_div(seconds_per_day)
}

pub fn first_second(day: Day) -> Time { day * seconds_per_day }

pub fn last_second(day: Day) -> Time { first_second(day) + seconds_per_day - 1 }

pub fn now() -> Time {
  claim any Clock.now() returned moment { moment.seconds() == result }

  Time.of(Clock.now().seconds()) else panic("the clock's year is between 0 and 9999")
}

// Reads RFC 3339 with any offset. Returns none for a time that isn't a whole second.
pub fn parse(text: Str) -> Time? {
  moment = try time.parse(text)
  if moment.micros() % 1_000_000 != 0 { return none }
  Time.of(moment.seconds())
}

pub fn format(at: Time) -> Text { "{time.Timestamp.of(Moment.from_seconds(at))}" }

pub fn format_day(day: Day) -> Text { "{time.Date.from_day_number(day)}" }

pub fn parse_day(text: Str) -> Day? { day_of(try parse("{text}T00:00:00Z")) }

expect parse("1970-01-02T01:00:00+01:00") == 86_400
expect parse("1970-01-01T00:00:00.5Z") is none
expect format(-1) == "1969-12-31T23:59:59Z"
expect format_day(day_of(-1)) == "1969-12-31"
expect parse_day("1969-12-31") == -1
expect parse_day("1969-12-31.corrections") is none

test "a time reads back as it was written" (at: Time) { expect parse(format(at)) == at }

test "a time is inside its day" (at: Time) {
  expect first_second(day_of(at)) <= at <= last_second(day_of(at))
}

test "a day is written as its date, so no two days share a file" (day: Day) {
  expect parse("{format_day(day)}T00:00:00Z") == first_second(day)
}
