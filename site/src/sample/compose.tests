// The truth about an invented conversation can be worked out again from what was handed over.
import ../case/case { Case }
import ../mail/intake { read_documents }
import ../helpers/invented {
  Step, is_misquoted, is_quoted, parent, positions, stems_from, survives, write,
}
import ../helpers/piles { case_as_labeled, cells }

fn step_of(case: Case, message: Size) -> Int {
  case.messages[message].text.cut(' ').0.trim_prefix("#").to_int() else panic("it's numbered")
}

test "the truth is worked out again from what was handed over" (generated: List<Step>) {
  steps = generated.first_items(12)
  if steps.all(step => step.is_withheld) { return }
  case = case_as_labeled(read_documents(write(steps)))

  missing = positions(steps).filter(i => steps[i].is_withheld and is_quoted(steps, i))
  expect case.missing().map(number => step_of(case, number)) == missing
  expect case.messages.size == positions(steps).count(i => survives(steps, i))

  for number, _ in case.messages {
    expect case.threads.link(number).map(link => step_of(case, link.parent))
      == parent(steps, step_of(case, number))
  }

  for e, email in case.emails {
    i = step_of(case, email.message())
    expect email.label == "{i}"
    expect case.messages[email.message()].is_altered() == is_misquoted(steps, i)
    expect case.is_listed[e]
      == (not is_quoted(steps, i) or is_misquoted(steps, i) or steps[i].has_file)
  }
}

// The emails that quote a step, and whether each has its words changed.
fn quotations_of(steps: [Step], i: Int) -> List<(Text, Bool)> {
  positions(steps)
    .filter(it => not steps[it].is_withheld and stems_from(steps, it, i))
    .map(email => {
      is_changed = positions(steps).any(it => {
        parent(steps, it) == i
          and steps[it].alters
          and (it == email or stems_from(steps, email, it))
      })

      ("{email}", is_changed)
    })
}

test "the chronology has each message that survives, with its words and sources" (
  generated: List<Step>,
) {
  steps = generated.first_items(12)
  if steps.all(step => step.is_withheld) { return }
  case = case_as_labeled(read_documents(write(steps)))
  rows = cells(case, ["Text", "Source", "Notes"])
  surviving = positions(steps).filter(i => survives(steps, i))
  expect rows.size == surviving.size

  for at, i in surviving {
    // Where a missing message's quotations disagree, the pile can't show which is right.
    quotations = quotations_of(steps, i).sorted()
    is_changed = steps[i].is_withheld and rows[at].starts_with("#{i} is safe.")
    expect not steps[i].is_withheld or quotations.any(it => it.1 == is_changed)

    source = if steps[i].is_withheld {
      "Reconstructed from {quotations.map(it => it.0).join("; ")}"
    } else {
      "{i}"
    }

    others = quotations.filter(it => it.1 != is_changed).map(it => it.0)
    notes = if others.is_empty() { "" } else { "Altered in {others.join("; ")}" }
    expect rows[at] == "#{i} is {if is_changed { "" } else { "not " }}safe.|{source}|{notes}"
  }
}
