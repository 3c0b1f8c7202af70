import test_tabs { css, open_tab }

import ../helpers/boilerplate_samples { notice }
import ../helpers/emails { bo_kim, from_ann, from_bo, from_cy, from_diane, refusal }
import ../helpers/pasting { open_pile }

with test_tabs

const address = "/?case=invented&view=missing"

test "each missing original is labeled, with the emails that it survives in" {
  tab = open_tab(address)
  expect tab.is_visible("5 originals to request") and tab.count(css(".original .stamp")) == 5
  expect tab.texts(css(".original .bates"))
    == ["NCS-104", "NCS-105", "NCS-114", "NCS-117", "NCS-120", "NCS-121", "NCS-122", "NCS-111"]
  tab.click(css(".loose-end button"))
  expect tab.texts(css(".board h2")) == ["What we tell the growers"]
}

test "the request lists them all, whether it's copied or downloaded" {
  tab = open_tab(address)
  tab.click("Copy")
  tab.click("Download")
  text = tab.downloads()[0].text()
  expect tab.copied() == text
  expect text.trim()
      .split_text("\n\n")[2..]
      .join("\n")
      .replace(". Re", ".\nRe")
      .replace(", “", ",\n“")
    == """
      1. The email from Grant Ellery to Dana Whitlock, Aug 11, 2025 at 6:05 PM,
      “RE: Room 4 compressor”.
      Reconstructed from NCS-104, NCS-105.
      2. The email from Owen Pike, Aug 19, 2025 at 11:46 AM.
      Reconstructed from NCS-114.
      3. The email from Dana Whitlock to Priya Nair, Aug 25, 2025 at 1:19 PM,
      “RE: Space for the pear harvest”.
      Reconstructed from NCS-117.
      4. The email from Plant Monitor to Tomas Reyes, Oct 4, 2025 at 2:13 AM,
      “ALARM: Room 4 at 47°F”, attaching temperature-log.csv.
      Reconstructed from NCS-120, NCS-121, NCS-122.
      5. The email from Grant Ellery to Marian Voss, Oct 10, 2025 at 2:51 PM,
      “FW: Room 4 compressor”.
      Reconstructed from NCS-111.
      6. The message that NCS-123 replies to but does not quote.
      """
}

test "a second approval is asked for, though nothing counts as missing" {
  [held, quoted] = ["Invoice 101", "Invoice 202"].map(it => refusal(subject: it, text: "Approved."))
    else panic("there are two")
  tab = open_pile([held, from_bo() + quoted])
  tab.click("Missing originals 0")
  item = "Any separate message from Ann Lee to Bo Kim <bkim@acme.example>; "
    + "Cy Fox <cfox@acme.example>, Mar 3, 2025 at 9:07 AM, “Invoice 202”. "
    + "It is quoted that way in DOC-002, and resembles DOC-001."
  expect tab.texts(css(".findings, .loose-end span"))
    == ["2 emails hold 2 messages: 0 missing, 0 altered.", item]
  expect tab.has_text(css(".draft"), "1. {item}")
  expect tab.texts(css(".wanted hgroup p"))
    == ["Every quotation resembles an email that was handed over, but it may be of another."]
}

test "a withheld follow-up is requested, and the email under it isn't marked Altered" {
  hold = refusal(clock: "8:07 AM", text: "Hold the bolts.{notice}")
  release = refusal(subject: "RE: Bolts", text: "Release them today.{notice}")
  tab = open_pile([hold, from_cy(clock: "9:30 AM") + release, from_bo() + release + hold])
  tab.click("Missing originals 1")
  expect tab.texts(css(".findings")) == ["3 emails hold 4 messages: 1 missing, 0 altered."]
  expect tab.has_text(css(".original"), "Release them today.")
  expect tab.texts(css(".original .bates")) == ["DOC-002", "DOC-003"]
  expect tab.texts(css(".draft"))[0].ends_with(
    "1. The email from Ann Lee to Bo Kim, Cy Fox, Mar 3, 2025 at 9:07 AM, “RE: Bolts”. "
      + "Reconstructed from DOC-002, DOC-003."
  )
}

test "one email can give rise to each kind of loose end, and they come in order" {
  approval = from_ann(subject: "RE: Bolts", text: "Approved.")
  tab = open_pile([
    approval,
    from_bo() + approval.replace("RE: Bolts", "RE: Bolts\nAttachments: order.pdf"),
    from_cy() + approval.replace("9:07", "10:07"),
    from_diane() + approval.replace("RE: Bolts", "Invoice 202"),
  ])
  tab.click("Missing originals 0")
  wanted: List<Text> = [
    "The message that DOC-001 replies to but does not quote.",
    "The file order.pdf, which a quotation lists as attached to DOC-001.",
    "Any separate message that Ann Lee sent on Mar 3, 2025 at 10:07 AM. "
      + "DOC-003 quotes one with that time, which resembles DOC-001.",
    "Any separate message from Ann Lee to {bo_kim}, Mar 3, 2025 at 9:07 AM, “Invoice 202”. "
      + "It is quoted that way in DOC-004, and resembles DOC-001.",
  ]
  expect tab.texts(css(".findings")) == ["4 emails hold 4 messages: 0 missing, 0 altered."]
  expect tab.texts(css(".loose-end span")) == wanted
  for i, item in wanted { expect tab.has_text(css(".draft"), "{i + 1}. {item}") }
}
