// The times in listings. They have no zone, and are shown as they're written, so they're held as
// if they were in UTC.
import time

// Reads 2026-03-01T02:00, which may go on with seconds and milliseconds.
pub fn parse(text: Str) -> Moment? {
  (date, rest) = text.cut('T')
  (try time.Date.parse(date)).at(try time.TimeOfDay.parse(try rest))
}

// Leaves out seconds and milliseconds that are zero.
pub fn format(moment: Moment) -> Text {
  clock = time.time_of_day(moment)
  var text = "{time.date(moment)} {clock.hour.zero_pad(2)}:{clock.minute.zero_pad(2)}"
  if clock.second > 0 or clock.ms > 0 { text.add(":{clock.second.zero_pad(2)}") }
  if clock.ms > 0 { text.add(".{clock.ms.zero_pad(3)}") }
  text
}

test "a time is shown as it was written" {
  written = each("2026-03-01T02:00", "9999-12-31T23:59:59", "0001-01-01T00:00:00.007")
  expect format(try parse(written)) == written.replace("T", " ")
}

test "only a real date and time is read" {
  expect parse(each("", "2026-03-01", "2026-02-29T02:00", "2026-03-01T02:00Z")) is none
}
