// How a file's time is written in the report and on the command line.
import time
import ./site { Time }

// A disk can hold times outside the years 0 to 9999. Those are shown in seconds, as `touch` takes
// them.
pub fn show_time(seconds: Time) -> Text {
  if not time.min_millis / 1000 <= seconds <= time.max_millis / 1000 { return "@{seconds}" }
  time.format(Moment.from_seconds(seconds)).replace(".000Z", "Z")
}

expect show_time(-1) == "1969-12-31T23:59:59Z"
expect show_time(253_402_300_799) == "9999-12-31T23:59:59Z"
expect show_time(253_402_300_800) == "@253402300800"
expect show_time(Int.min_value()) == "@-9223372036854775808"

// An option's value, in either of those forms.
pub data WrittenTime { seconds: Time }

pub WrittenTime is Shown {
  fn text(self) -> Text { show_time(@seconds) }
}

pub WrittenTime is FromText {
  misfit = "must be a time, such as 1980-01-01T00:00:00Z or @315532800"

  fn read(text: Str) -> WrittenTime? {
    seconds = if text.strip_prefix("@") is some(digits) {
      digits.to_int()
    } else {
      time.parse(text)?.seconds()
    }

    WrittenTime { seconds: try seconds }
  }
}
