// The text of each reply. Its last line, and no other, begins with OK or ERR.
import time
import ./books { Book }
import ./rejection { Rejection }
import ./sales { Balance, Receipt }
import ./splits { Model, Share }

pub const ok = "OK\n"

pub fn rejected(reason: Rejection) -> Text { "ERR {reason.name} {reason.message}\n" }

pub fn logged_in(client: Str) -> Text { "OK client {client}\n" }

pub fn opened(book: Book) -> Text {
  settings = book.settings
  var words: List<Text> = [
    "window={period(settings.lookback.window)}",
    "repeat_gap={period(settings.lookback.repeat_gap)}",
    "half_life={period(settings.lookback.half_life)}",
    "retention={period(settings.retention)}",
    "lateness={period(settings.lateness)}",
  ]
  if settings.wait > 0s { words.push("wait={period(settings.wait)}") }
  "OK book {book.name} {words.join(" ")}\n"
}

pub fn sold(order: Str, receipt: Receipt) -> Text { acknowledged("sale {order}", receipt) }

pub fn refunded(order: Str, refund: Str, receipt: Receipt) -> Text {
  acknowledged("refund {order} {refund}", receipt)
}

pub fn flushed(book: Book, totals: [Share]) -> Text {
  "{side_by_side(totals, book.unclaimed)}OK {turnover(book.sold, book.net())}\n"
}

pub fn looked_up(order: Str, balance: Balance) -> Text {
  shares = side_by_side(balance.left.shares, balance.left.unclaimed())
  "{shares}OK order {order} {turnover(balance.sold, balance.net)}\n"
}

fn turnover(gross: Int, net: Int) -> Text { "sold={gross} refunded={gross - net} net={net}" }

fn acknowledged(subject: Str, receipt: Receipt) -> Text {
  split = receipt.split
  mark = if receipt.is_repeat { " repeat" } else { "" }
  "{side_by_side(split.shares, split.unclaimed())}OK {subject} {split.cents}{mark}\n"
}

fn side_by_side(shares: [Share], unclaimed: Int) -> Text {
  var text = ""
  for share in shares {
    text.add("CAMPAIGN {share.campaign}")
    for model in Model.all { text.add(" {model.name}={share.credit.under(model)}") }
    text.push('\n')
  }

  text + "UNCLAIMED {unclaimed}\n"
}

fn period(length: Duration) -> Text {
  if length % 24h == 0s { return "{length / 24h}d" }
  if length % 1h == 0s { return "{length / 1h}h" }
  if length % 1m == 0s { return "{length / 1m}m" }
  time.format_duration(length)
}
