// Whether two headers' times and subjects could be those of one message.
import unicode

import ../mail/dates { Sent }
import ../mail/header { Header }

// A quotation's time can be off by a whole time zone, and by a minute of rounding.
const widest_zone_gap = 18 * 60
const zone_step = 30
const rounding = 1

// How well two times agree, from worst to best.
pub type Timing = apart | unknown | other_zone | rounded | exact

pub fn subjects_disagree(a: Header, b: Header) -> Bool {
  conflict(unicode.lower(a.topic()), unicode.lower(b.topic()))
}

// Both give a time, and those are off by no more than a minute or a time zone.
pub fn times_agree(a: Header, b: Header) -> Bool {
  timing(a, b) is :exact | :rounded | :other_zone and days_around(b).has(day_of(a))
}

// Whether both are given, and differ.
pub fn conflict(a: Str, b: Str) -> Bool { not a.is_empty() and not b.is_empty() and a != b }

pub fn timing(a: Header, b: Header) -> Timing {
  if a.sent is none and b.sent is none {
    return unread_timing(a.sent_as_written, b.sent_as_written)
  }

  (some(first), some(second)) = (a.sent, b.sent) else return :unknown
  if first.clock is none or second.clock is none {
    return if first.date == second.date { :unknown } else { :apart }
  }

  gap = first.minute() - second.minute()
  if (first.zone_minutes, second.zone_minutes) is (some(first_zone), some(second_zone)) {
    return closeness(gap - first_zone + second_zone)
  }

  if may_differ_by_zone(first, second) { :other_zone } else { closeness(gap) }
}

// Times that can't be read can still be compared as they're written.
fn unread_timing(a: Str, b: Str) -> Timing {
  if conflict(a, b) { :apart } else if a == b and a.has(':') { :exact } else { :unknown }
}

// Whether two times that differ could be one instant, on clocks whose zones aren't both known.
pub fn may_differ_by_zone(a: Sent, b: Sent) -> Bool {
  gap = (a.minute() - b.minute()).abs()
  a.clock is not none
    and b.clock is not none
    and (a.zone_minutes is none or b.zone_minutes is none)
    and rounding < gap <= widest_zone_gap
    and (gap + rounding) % zone_step <= 2 * rounding
}

fn closeness(gap: Int) -> Timing {
  if gap == 0 { :exact } else if gap.abs() <= rounding { :rounded } else { :apart }
}

pub fn day_of(header: Header) -> Int? { (try header.sent).date.day_number() }

// The days on which another time zone could put this message.
pub fn days_around(header: Header) -> List<Int?> {
  day = day_of(header) else return []
  [day - 1, day, day + 1]
}
