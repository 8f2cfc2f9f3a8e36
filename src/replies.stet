// The text of each reply. Its last line, and no other, begins with OK or ERR.
import time
import ./books { Book }
import ./rejection { Rejection }
import ./sales { Balance, Receipt, Refund }
import ./splits { Model, Share, Split }

pub const ok = "OK\n"

pub fn rejected(reason: Rejection) -> Text { "ERR {reason.name} {reason.message}\n" }

pub fn logged_in(client: Str) -> Text { "OK client {client}\n" }

pub fn opened(book: Book) -> Text {
  settings = book.settings
  var words: List<Text> = [
    "window={period(settings.lookback.window)}",
    "repeat_gap={period(settings.lookback.repeat_gap)}",
    "half_life={period(settings.lookback.half_life)}",
    "retention={period(settings.retention)}",
    "lateness={period(settings.lateness)}",
  ]
  if settings.wait > 0s { words.push("wait={period(settings.wait)}") }
  "OK book {book.name} {words.join(" ")}\n"
}

pub fn sold(order: Str, cents: Int, receipt: Receipt) -> Text {
  acknowledged("sale {order} {cents}", receipt)
}

pub fn refunded(order: Str, refund: Refund, receipt: Receipt) -> Text {
  acknowledged("refund {order} {refund.name} {refund.cents}", receipt)
}

pub fn flushed(book: Book, totals: [Share]) -> Text {
  held: Text = if book.settings.wait > 0s { "HELD {book.held}\n" } else { "" }
  "{side_by_side(totals, book.unclaimed)}{held}OK {turnover(book.sold, book.net())}\n"
}

pub fn looked_up(order: Str, balance: Balance) -> Text {
  shares_or_held("order {order} {turnover(balance.sold, balance.net)}", balance.left) + "\n"
}

fn turnover(gross: Int, net: Int) -> Text { "sold={gross} refunded={gross - net} net={net}" }

fn acknowledged(subject: Str, receipt: Receipt) -> Text {
  mark = if receipt.is_repeat { " repeat" } else { "" }
  "{shares_or_held(subject, receipt.split)}{mark}\n"
}

fn shares_or_held(subject: Str, split: Split?) -> Text {
  divided = split else return "OK {subject} held"
  "{side_by_side(divided.shares, divided.unclaimed())}OK {subject}"
}

fn side_by_side(shares: [Share], unclaimed: Int) -> Text {
  var text = ""
  for share in shares {
    text.add("CAMPAIGN {share.campaign}")
    for model in Model.all { text.add(" {model.name}={share.credit.under(model)}") }
    text.push('\n')
  }

  text + "UNCLAIMED {unclaimed}\n"
}

fn period(length: Duration) -> Text {
  if length % 24h == 0s { return "{length / 24h}d" }
  if length % 1h == 0s { return "{length / 1h}h" }
  if length % 1m == 0s { return "{length / 1m}m" }
  time.format_duration(length)
}
