// "On ... wrote:" introduces a quotation, whatever its writer is called.
import ../case/case { Case }
import ../helpers/emails { ann_lee, bo_kim, from_ann, from_bo, from_cy, gmail_quotation }
import ../helpers/piles { cells, findings_in, items, taken_in }

const when = "On Mon, Mar 3, 2025 at 9:07 AM"
const office = "Law Office of Ann Lee and Partners <ann@law.example>"
const army = "Lee, Ann M CIV USARMY DEVCOM AC (USA) <ann@army.example>"

test "an altered email is read, though its sender has a long or unusual name" {
  (sender, quotation) = each(
    (office, "{when} {office} wrote:\n> Ship them."),
    (office, "{when} {office} wrote:\nShip them."),
    (office, "{when} {office.replace("<", "<\n")} wrote:\n> Ship them."),
    (army, "{when} {army} wrote:\n> Ship them."),
    ("Maria de Luca", "{when} Maria de Luca wrote:\n> Ship them."),
  )
  case = taken_in([
    from_ann(sender: sender),
    from_bo() + quotation,
    from_cy() + gmail_quotation(sender: sender),
  ])
  expect findings_in(case) == "3 messages: 0 missing, 1 altered. Read A B C"
  expect cells(case, ["Text"]) == ["Hold the bolts.", "Shipping now.", "Noted."]
  expect items(case).is_empty()
}

test "a sentence with no address and no marks under it is still text, and so is its quotation" {
  text = "On March 3, 2025 at 9:07 AM the inspector from the county wrote:\nLot 7 is cracked."
  expect findings_in(taken_in([from_ann(text: text)])) == "1 messages: 0 missing, 0 altered. Read A"
  quotation = "{when} {ann_lee} wrote:\n> {text.replace("\n", "\n> ")}"
  expect findings_in(taken_in([from_ann(text: text), from_bo() + quotation]))
    == "2 messages: 0 missing, 0 altered. Read B"
}

fn quoting_under(line: Str) -> Case { taken_in(["{from_bo()}{line}\n> Hold the bolts."]) }

test "a line with a date and no time can be wrapped at its address" {
  expect items(quoting_under("On March 3, 2025, {ann_lee.replace("<", "<\n")} wrote:"))
    == ["The email from Ann Lee, Mar 3, 2025. Reconstructed from A."]
}

test "with no time and no address, it names someone in six words or fewer" {
  team = "Acme Bolt And Nut Quality Team"
  expect cells(quoting_under("On March 3, 2025, {team} wrote:"), ["From", "Text"])
    == ["{team}|Hold the bolts.", "{bo_kim}|Shipping now."]

  longer = "On March 3, 2025, {team} East wrote:"
  expect cells(quoting_under(longer), ["From", "Text"])
    == ["{bo_kim}|Shipping now. {longer}", "Unknown sender|Hold the bolts."]
}

test "with no time and no marks under it, it's text" {
  case = taken_in(["{from_bo()}On March 3, 2025, {ann_lee} wrote:\nHold the bolts."])
  expect findings_in(case) == "1 messages: 0 missing, 0 altered. Read A"
}
