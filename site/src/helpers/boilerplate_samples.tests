// The boilerplate that tests add to the usual emails, and a pile that it misleads.
import ../mail/asides { Switch }
import ./emails { bo_kim, from_ann, from_bo, lunch }

// Any two short messages that end with this are alike.
pub const notice = "\n\nThis message and any attachments are intended only for the named addressee "
  + "and may contain information that is confidential or protected by law. If you received it in "
  + "error, please notify the sender at once, delete every copy, and do not read, print, forward "
  + "or otherwise disclose its contents to anyone."

pub const notice_switch = Switch.phrase(notice.trim())
pub const banner = "CAUTION: This email came from outside the firm."

pub const asked = "Don't ship. Ask cy@bolt.example"

pub const asked_again =
  "Don’t ship. Ask cy@bolt.example<mailto:cy@bolt.example>\n[cid:image001.png@01DB8C3A]"

// Three emails that end with the notice, and a reply that quotes only a withheld follow-up.
pub fn with_follow_up(text: Str = "Release them today.{notice}") -> List<Text> {
  [
    from_ann(text: "Hold the bolts.{notice}"),
    from_bo() + from_ann(clock: "10:07 AM", subject: "RE: Bolts", text: text),
    lunch(sent: "March 4, 2025 9:00 AM", footer: notice),
    "From: Di Ray\nSent: March 4, 2025 9:30 AM\nTo: {bo_kim}\nSubject: Lot\n\nThe lot is closed.{notice}\n",
  ]
}
