import ../sample/northgate { documents }
import ../helpers/piles { case_as_labeled }

fn shares_from(label: Str) -> List<Text> {
  case = case_as_labeled(documents())
  email = case.emails.first_where(it => it.label == label) else panic("no such email")
  shares_of(case, email.message()).map(share => {
    "{share.name}, {case.messages[share.message].header.sender.name}: {share.file_match.name}"
  })
}

expect shares_from("NCS-101") == ["room-4-inspection.pdf, Grant Ellery: different_file"]
expect shares_from("NCS-106") == ["coldline-estimate.pdf, Owen Pike: same_file"]
expect shares_from("NCS-102").is_empty()

const plan = Attachment { name: "plan.pdf", digest: "1" }

expect compare(plan, Attachment { ..plan, name: "renamed.pdf" }) == FileMatch.same_file
expect compare(plan, Attachment { name: "plan.pdf" }) == FileMatch.same_name
expect compare(Attachment { name: "a.pdf" }, Attachment { name: "b.pdf" }) is none
