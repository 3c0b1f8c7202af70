// Invents a conversation whose truth is known, writes it out as email, and withholds some of it.
import ../sample/compose { Enclosure, Mail }

pub data Step { answers: u8, is_withheld: Bool, alters: Bool, uses_marks: Bool, has_file: Bool }

// Step 0 begins the conversation, and each of the others answers an earlier one.
pub fn parent(steps: [Step], i: Int) -> Int? {
  if i == 0 { none } else { Int(steps[i].answers) % i }
}

pub fn stems_from(steps: [Step], later: Int, earlier: Int) -> Bool {
  parent(steps, later) is some(above) and (above == earlier or stems_from(steps, above, earlier))
}

pub fn is_quoted(steps: [Step], i: Int) -> Bool {
  positions(steps).any(later => not steps[later].is_withheld and stems_from(steps, later, i))
}

pub fn survives(steps: [Step], i: Int) -> Bool { not steps[i].is_withheld or is_quoted(steps, i) }

pub fn is_misquoted(steps: [Step], i: Int) -> Bool {
  positions(steps).any(it => parent(steps, it) == i and steps[it].alters and survives(steps, it))
}

pub fn positions(steps: [Step]) -> List<Int> { List.filled_by(steps.size, i => i) }

pub fn write(steps: [Step]) -> Text {
  var mails = List<Mail>(), pasted = ""
  for i, step in steps {
    var mail = Mail {
      sender: "Person {Char('A' + u8(i % 3))} <p{i % 3}@a.example>",
      to: "all@a.example",
      sent: "March {1 + i / 4}, 2025 9:{10 + 7 * (i % 4)} AM",
      subject: "Bolts",
      text: "#{i} is not safe.",
      files: if step.has_file { [Enclosure { name: "plan.pdf", contents: "{i}" }] } else { [] },
    }

    if parent(steps, i) is some(above) {
      seen = Mail {
        ..mails[above],
        text: if step.alters { "#{above} is safe." } else { mails[above].text },
      }

      mail.quoting = if step.uses_marks { seen.marked() } else { seen.quoted() }
    }

    if not step.is_withheld { pasted = "Bates: {i}\n{mail.document("").text}\n\n{pasted}" }
    mails.push(mail)
  }

  pasted
}
