// The text of each reply. Its last line, and no other, begins with OK or ERR.
import time
import ./books { Book }
import ./rejection { Rejection }

pub fn rejected(reason: Rejection) -> Text { "ERR {reason.name} {reason.message}\n" }

pub fn logged_in(client: Str) -> Text { "OK client {client}\n" }

pub fn opened(book: Book) -> Text {
  settings = book.settings
  words = [
    "window={period(settings.lookback.window)}",
    "repeat_gap={period(settings.lookback.repeat_gap)}",
    "half_life={period(settings.lookback.half_life)}",
    "retention={period(settings.retention)}",
    "lateness={period(settings.lateness)}",
  ]
  "OK book {book.name} {words.join(" ")}\n"
}

fn period(length: Duration) -> Text {
  if length % 24h == 0s { return "{length / 24h}d" }
  if length % 1h == 0s { return "{length / 1h}h" }
  if length % 1m == 0s { return "{length / 1m}m" }
  time.format_duration(length)
}
