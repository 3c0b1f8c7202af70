import ../helpers/spellings { zone_spellings }

test "an attribution gives a sender and a time" {
  header = parse_attribution(
    each(
      "On Tue, Mar 4, 2025 at 2:05 PM Ann Lee <ann@a.example> wrote:",
      "On Mar 4, 2025, at 14:05, Ann Lee <4ann@a.example> wrote:",
      "On Tue, 4 Mar 2025 14:05:00 -0800, Ann Lee wrote:",
      "On Tue Mar 4 14:05:00 2025, Ann Lee wrote:",
      `On 3/4/25, 2:05 PM, "Ann Lee" <ann@a.example> wrote:`,
    )
  ) else panic("that's an attribution")
  expect (header.sender.name, header.when()) == ("Ann Lee", "Mar 4, 2025 at 2:05 PM")
}

test "an attribution's time ends where its sender begins" {
  time = each("Tue, Mar 4, 2025 at 2:05 PM", "4 Mar 2025, at 14:05:31", "3/4/25, 2:05 PM")
  zone = each(zone_spellings.filter(it => it.words().list().size <= 1))
  name = each("Ann Lee", "3M Sales", "Plant 2 Manager", "Route 66", "Ann Lee 3rd")
  line = "On {time}{zone}{each(",", "")} {name}{each("", " <a@a.example>")} wrote:"
  header = parse_attribution(line) else panic("that's an attribution")
  expect (header.sender.name, header.when()) == (name, "Mar 4, 2025 at 2:05 PM")
}

expect parse_attribution("On reflection, this is what he wrote:") is none
