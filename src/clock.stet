// Times on the harbor's clock, to the minute. Ghana's clocks never change.
import time

pub const minutes_per_day = 24 * 60

// Minutes since the start of 1970.
pub type Minute = Int

// The minutes from `start` up to `end`, which isn't one of them.
pub data Span { start: Minute, end: Minute }

pub fn Span.overlaps(self, other: Span) -> Bool { @start < other.end and other.start < @end }

// A time as people write it: 2027-01-08 05:30.
pub data Time { minute: Minute }

pub Time is Shown {
  fn text(self) -> Text { date_and_time(@minute) }
}

pub Time is FromText {
  misfit = "must be a date and time such as 2027-01-08 05:30"

  fn read(text: Str) -> Time? {
    (date_text, some(time_text)) = text.cut(' ') else return none
    if time_text.size != "HH:MM".size { return none }
    date = try time.Date.parse(date_text)
    of_day = try time.TimeOfDay.parse(time_text)
    Time { minute: date.day_number() * minutes_per_day + of_day.hour * 60 + of_day.minute }
  }
}

pub fn time_of_day(minute: Minute) -> Text {
  since_midnight = minute.floor_mod(minutes_per_day)
  "{(since_midnight / 60).zero_pad(2)}:{(since_midnight % 60).zero_pad(2)}"
}

pub fn date_and_time(minute: Minute) -> Text {
  "{time.date(Moment.from_seconds(minute * 60))} {time_of_day(minute)}"
}

test "a time reads back as it was written" {
  text = each("2027-01-08 05:30", "2028-02-29 00:00", "1969-12-31 23:59", "9999-12-31 23:59")
  expect Time.read(text).map(parsed => "{parsed}") == "{text}"
}

expect Time.read("1970-01-02 01:01") == Time { minute: 1501 }
expect Time.read(each("", "2027-01-08", "2027-02-29 05:00", "2027-01-08 24:00")) is none
expect Time.read("2027-01-08 05:00:30") is none
