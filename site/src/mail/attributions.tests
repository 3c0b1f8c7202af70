import ./marks { unquote }
import ../helpers/spellings { zone_spellings }

test "an attribution gives a sender and a time" {
  header = parse_attribution(
    each(
      "On Tue, Mar 4, 2025 at 2:05 PM Ann Lee <ann@a.example> wrote:",
      "On Mar 4, 2025, at 14:05, Ann Lee <4ann@a.example> wrote:",
      "On Tue, 4 Mar 2025 14:05:00 -0800, Ann Lee wrote:",
      "On Tue Mar 4 14:05:00 2025, Ann Lee wrote:",
      `On 3/4/25, 2:05 PM, "Ann Lee" <ann@a.example> wrote:`,
    )
  )?.header else panic("that's an attribution")
  expect (header.sender.name, header.when()) == ("Ann Lee", "Mar 4, 2025 at 2:05 PM")
}

test "an attribution's time ends where its sender begins" {
  time = each("Tue, Mar 4, 2025 at 2:05 PM", "4 Mar 2025, at 14:05:31", "3/4/25, 2:05 PM")
  zone = each(zone_spellings.filter(it => it.words().list().size <= 1))
  name = each("Ann Lee", "3M Sales", "Plant 2 Manager", "Route 66", "Ann Lee 3rd")
  line = "On {time}{zone}{each(",", "")} {name}{each("", " <a@a.example>")} wrote:"
  header = parse_attribution(line)?.header else panic("that's an attribution")
  expect (header.sender.name, header.when()) == (name, "Mar 4, 2025 at 2:05 PM")
}

expect parse_attribution("On reflection, this is what he wrote:") is none

// How many lines the attribution at the top of this text takes.
fn size_of(text: Str) -> Int? {
  attribution_at(unquote(text.lines().map(it => "{it}")), 0)?.1
}

// A name with an address vouches for a short span, and a time for an unbroken one.
test size_of {
  "On March 3, 2025, Ann Lee.\nQA <a@b> wrote:"                 => 2
  "On March 3, 2025, Ann Lee\nQA\n<a@b> wrote:"                 => none
  "On March 3, 2025 at 9:07, Ann Lee\nQA\n<a@b> wrote:"         => 3
  "On March 3, 2025 at 9:07, Ann Lee.\nQA\n<a@b> wrote:"        => none
  "On March 3, 2025 at 9:07, Ann Lee\n<a@b> wrote:\nwrote:"     => 3
  "On March 3, 2025 the inspector wrote:\nAnn Lee <a@b> wrote:" => none
}
