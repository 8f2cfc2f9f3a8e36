// Parses a line into a request. README.md describes the commands.
import time
import ./attribution { Visit }
import ./books { HalfLife, Lookback, Settings }
import ./rejection { Rejection }
import ./sales { Purchase, Refund }
import ./values { Name, Payment, Period, Visitor }

pub type Request =
  | login(token: Text)
  | open(book: Name, settings: Settings?)
  | set(lateness: Period)
  | drop(book: Name)
  | event(Event)
  | flush
  | order(Name)

pub type Event =
  | visit(visitor: Visitor, visit: Visit)
  | purchase(order: Name, purchase: Purchase)
  | refund(order: Name, refund: Refund)
  | tick(at: Moment)

pub fn parse(line: [u8]) -> Request {
  text = line.utf8_lossy()
  words = text.words().list()
  match words[..] {
    ["LOGIN", token] => :login(token)
    ["OPEN", book] => :open(parse_name(book), none)
    ["OPEN", book, ..] => :open(parse_name(book), parse_settings(words[2..]))
    ["SET", word] => {
      some((:lateness, length)) = parse_setting(word) else fail Rejection.bad_setting
      :set(length)
    }
    ["DROP", book] => :drop(parse_name(book))
    ["VISIT", at, visitor, campaign] => {
      visit = Visit { at: parse_time(at), campaign: parse_name(campaign) }
      :event(:visit(parse_visitor(visitor), visit))
    }
    ["PURCHASE", at, visitor, order, cents] => {
      purchase = Purchase {
        at: parse_time(at),
        visitor: parse_visitor(visitor),
        cents: parse_cents(cents),
      }

      :event(:purchase(parse_name(order), purchase))
    }
    ["REFUND", at, order, name, cents] => {
      refund = Refund { at: parse_time(at), name: parse_name(name), cents: parse_cents(cents) }
      :event(:refund(parse_name(order), refund))
    }
    ["TICK", at] => :event(:tick(parse_time(at)))
    ["FLUSH"] => :flush
    ["ORDER", order] => :order(parse_name(order))
    ["LOGIN", ..] => fail Rejection.denied
    ["OPEN" | "SET" | "DROP" | "VISIT" | "PURCHASE" | "REFUND" | "TICK" | "FLUSH" | "ORDER", ..] =>
      fail Rejection.args
    else => fail Rejection.unknown
  }
}

pub fn is_blank(line: [u8]) -> Bool { line.trim().is_empty() }

// True of any OPEN, even one that doesn't parse.
pub fn is_open(line: [u8]) -> Bool { line.words().first() is some(word) and word == "OPEN" }

type Setting = window | repeat_gap | half_life | retention | lateness | wait

const day = 24h

// Each word is a setting such as "window=30d". Only the window has no default.
fn parse_settings(words: [Str]) -> Settings {
  var given = Map<Setting, Period>()
  for word in words {
    (setting, period) = parse_setting(word) else fail Rejection.bad_setting
    if given.has(setting) { fail Rejection.bad_setting }
    given[setting] = period
  }

  window = given.get(:window) else fail Rejection.bad_setting
  half_life = HalfLife.of(given.get(:half_life) else (day * 7)) else fail Rejection.bad_setting
  (lateness, wait) = (given.get(:lateness) else day, given.get(:wait) else 0s)
  if wait > lateness { fail Rejection.bad_setting }
  Settings {
    lookback: Lookback { window, repeat_gap: given.get(:repeat_gap) else 30m, half_life },
    retention: given.get(:retention) else (day * 90),
    lateness,
    wait,
  }
}

fn parse_setting(word: Str) -> (Setting, Period)? {
  (name, value) = word.cut('=')
  (try Setting.from_name(name), try Period.of(try time.parse_duration(try value)))
}

fn parse_name(word: Str) -> Name { Name.of(word) else fail Rejection.bad_name }

fn parse_time(word: Str) -> Moment { time.parse(word) else fail Rejection.bad_time }

fn parse_visitor(word: Str) -> Visitor { Visitor(word.to_u64() else fail Rejection.bad_visitor) }

fn parse_cents(word: Str) -> Payment {
  cents = word.parse_digits(10) else fail Rejection.bad_amount
  Payment.of(cents) else fail Rejection.bad_amount
}
