// When a message was sent. A quotation gives the time on its writer's clock, and seldom a zone.
import time
import unicode
import zone

pub const minutes_a_day = 24 * 60

pub data Sent { date: time.Date, clock: time.TimeOfDay?, zone_minutes: Int? = none }

// The time as it's written, in minutes since 1970.
pub fn Sent.minute(self) -> Int {
  @date.day_number() * minutes_a_day + (@clock?.ms_since_midnight() else 0) / 60_000
}

pub fn Sent.short_day(self) -> Text { "{month_name(@date.month)} {@date.day}" }

pub fn Sent.day(self) -> Text { "{@short_day()}, {@date.year}" }

pub fn Sent.full(self) -> Text {
  clock = @clock else return @day()
  half = if clock.hour < 12 { "AM" } else { "PM" }
  "{@day()} at {(clock.hour + 11) % 12 + 1}:{clock.minute.zero_pad(2)} {half}"
}

fn month_name(month: time.Month) -> Text { time.month_names[month - 1].first_bytes(3) }

pub fn parse_sent(text: Str) -> Sent? {
  words = unicode.words(text).map(word => spell_date(word) else "{word}")
  parsed = parse_words(words) else try parse_words(words[..try spelled_zone_at(words)])
  local = parsed.local_time()
  Sent {
    date: local.date,
    clock: if text.has(':') { local.time } else { none },
    zone_minutes: parsed.offset.map(seconds => seconds / 60),
  }
}

fn parse_words(words: [Text]) -> zone.ParsedTime? {
  text = words.join(" ")
  zone.parse_email_date(text) else try zone.parse_iso8601(text)
}

// Where a zone such as "GMT+1", "EST" or "Eastern Standard Time" follows the time. It's left
// unknown.
fn spelled_zone_at(words: [Text]) -> Int? {
  var at = 1 + try words.find_where(word => word.has(':'))
  if words.get(at)?.trim_suffix(",").lower_ascii() is some("am" | "pm" | "a.m." | "p.m.") {
    at += 1
  }

  word = try words.get(at)
  is_abbreviation = at == words.size - 1 and word.bytes.all(c => c is 'A'..='Z')
  if is_offset(word) or is_abbreviation or words.last() == "Time" { at } else { none }
}

// Whether a word is one such as "GMT+1" or "(UTC-08:00)".
pub fn is_offset(word: Str) -> Bool {
  word.trim_prefix("(").cut_in(ascii_set("+-)")).0 is "GMT" | "UTC"
}

// Turns 2025-03-04 or 3/4/25 into "4 Mar 2025".
fn spell_date(word: Str) -> Text? {
  digits = word.trim_suffix(",")
  date = time.Date.parse(digits) else try parse_slashed(digits)
  "{date.day} {month_name(date.month)} {date.year}"
}

// The month comes first, as in the US, unless that can't be a date.
fn parse_slashed(text: Str) -> time.Date? {
  [some(first), some(second), some(last)] =
    text.split_text("/").map(part => part.to_int()) else return none

  year = if 0 <= last < 50 { 2000 + last } else if 50 <= last < 100 { 1900 + last } else { last }
  time.Date.of(year, first, second) else try time.Date.of(year, second, first)
}
