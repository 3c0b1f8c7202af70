// The steps from a cover of the facts to the rules of the reading list.
part of reading

spec fn has_every_pinned(emails: [Email], lookalikes: [List<Size>], listed: [Bool]) -> Bool {
  listed.size == emails.size and lookalikes.size == emails.size and every e in 0..emails.size {
    every pin: Pin {
      if has_pin(emails[e], pin, emails, lookalikes[e]) { listed[e] }
    }
  }
}

proof fn keeps_the_rules(
  emails: [Email],
  lookalikes: [List<Size>],
  found: [List<Fact>],
  listed: [Bool],
) {
  require are_facts_of(found, emails, lookalikes)
  require listed.size == emails.size and cover.is_covered(found, listed)
  require every e in 0..emails.size {
    if listed[e] { cover.is_needed(found, listed, e) }
  }

  claim has_every_fact(emails, listed) and has_none_spare(emails, lookalikes, listed)
  claim has_every_pinned(emails, lookalikes, listed)

  prove every blind: BlindRecipients {
    if are_facts_by(found, emails, lookalikes, blind) {
      has_every_fact(emails, listed)
        and has_none_spare(emails, lookalikes, listed)
        and has_every_pinned(emails, lookalikes, listed)
    }
  } by {
    covers_facts(emails, lookalikes, found, blind, listed)
    covers_pins(emails, lookalikes, found, blind, listed)
    needs_each(emails, lookalikes, found, blind, listed)
  }
}

proof fn covers_facts(
  emails: [Email],
  lookalikes: [List<Size>],
  found: [List<Fact>],
  blind: BlindRecipients,
  listed: [Bool],
) {
  require are_facts_by(found, emails, lookalikes, blind)
  require listed.size == emails.size and cover.is_covered(found, listed)
  claim has_every_fact(emails, listed)

  prove every e in 0..emails.size {
    every fact: Fact {
      if is_news_in(emails[e], fact, emails) and fact is not :blind_copy(_, _) {
        any k in 0..emails.size { listed[k] and shows(emails[k], fact) }
      }
    }
  } by {
    prove found[e].has(fact) by { prove respelled(fact, blind) == fact }
  }
}

proof fn covers_passages(emails: [Email], listed: [Bool]) {
  require has_every_fact(emails, listed)
  claim has_every_passage(emails, listed)

  prove every e in 0..emails.size {
    every passage in emails[e].passages {
      shows(emails[e], :passage(passage.message, passage.wording))
    }
  }
}

proof fn covers_attachments(emails: [Email], listed: [Bool]) {
  require has_every_fact(emails, listed)
  claim has_every_attachment(emails, listed)

  prove every e in 0..emails.size {
    every file in emails[e].attachments { shows(emails[e], file_fact(emails[e].message(), file)) }
  }
}

proof fn covers_phrases(emails: [Email], listed: [Bool]) {
  require has_every_fact(emails, listed)
  claim has_every_phrase(emails, listed)

  prove every e in 0..emails.size {
    every text: Text {
      has_phrase(emails[e], text) == shows(emails[e], :phrase(text))
    }
  }
}

proof fn covers_pins(
  emails: [Email],
  lookalikes: [List<Size>],
  found: [List<Fact>],
  blind: BlindRecipients,
  listed: [Bool],
) {
  require are_facts_by(found, emails, lookalikes, blind)
  require listed.size == emails.size and cover.is_covered(found, listed)
  claim has_every_pinned(emails, lookalikes, listed)

  prove every k in 0..emails.size {
    every e in 0..emails.size {
      every pin: Pin {
        if found[k].has(:pin(e, pin)) { k == e }
      }
    }
  }
}

proof fn needs_each(
  emails: [Email],
  lookalikes: [List<Size>],
  found: [List<Fact>],
  blind: BlindRecipients,
  listed: [Bool],
) {
  require are_facts_by(found, emails, lookalikes, blind)
  require listed.size == emails.size and every e in 0..emails.size {
    if listed[e] { cover.is_needed(found, listed, e) }
  }

  claim has_none_spare(emails, lookalikes, listed)
}
