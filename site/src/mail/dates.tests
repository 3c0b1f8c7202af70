import ../helpers/spellings { zone_spellings }

test "the forms that mail programs write give the same time" {
  text = each(
    "Tue, 4 Mar 2025 14:05:31 -0800",
    "Tuesday, March 4, 2025 2:05 PM",
    "Tue, Mar 4, 2025 at 2:05\u{202f}PM",
    "Mar 4, 2025, at 2:05 PM",
    "March 4, 2025 at 2:05:31 PM PST",
    "04 March 2025 14:05",
    "3/4/25, 2:05 PM",
    "2025-03-04 14:05",
  )
  expect parse_sent(text)?.full() == "Mar 4, 2025 at 2:05 PM"
}

test "no way of writing a zone changes the time" {
  time = each("Tuesday, March 04, 2025 2:05:31 PM", "3/4/2025 14:05", "2025-03-04T14:05:31")
  expect parse_sent(time + each(zone_spellings))?.full() == "Mar 4, 2025 at 2:05 PM"
}

expect parse_sent("2025-03-04T14:05:31{each("Z", ".250Z", "+00:00")}")?.zone_minutes == 0
expect parse_sent("3/4/2025 2:05 PM, Eastern Standard Time")?.full() == "Mar 4, 2025 at 2:05 PM"
expect parse_sent("25/3/2025 00:10")?.full() == "Mar 25, 2025 at 12:10 AM"
expect parse_sent("3/25/2025 12:10")?.full() == "Mar 25, 2025 at 12:10 PM"
expect parse_sent("March 4, 2025")?.full() == "Mar 4, 2025"
expect parse_sent("4 Mar 2025 14:05 -0800")?.zone_minutes == -480
expect parse_sent("2 Jan 1970 01:01")?.minute() == 1501
expect parse_sent("last Tuesday") is none
expect parse_sent("31/31/2025") is none

expect parse_sent("March 4, 2025 2:05 PM or the day after") is none
