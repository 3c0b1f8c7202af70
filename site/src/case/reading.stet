// Picks the emails that need reading. The claims of `pick` say that every passage and attachment is
// on the list, and which emails are never skipped.
import ../mail/email { Email }
import ./cover
import ./facts {
  BlindRecipients, Fact, are_facts_of, are_facts_by, describes, file_fact, has_phrase, is_news_in,
  respelled, says, shows,
}
import ./omissions { loses_someone }
import ./pins { Pin, has_pin, is_altered }

part proofs/reading

// The result says, for each email, whether it's on the reading list. `lookalikes` has the
// reconstructed messages that may be each email, and `found` has its facts.
pub fn pick(emails: [Email], lookalikes: [List<Size>], found: [List<Fact>]) -> List<Bool> {
  proved require are_facts_of(found, emails, lookalikes)
  claim has_every_passage(emails, result)
  claim has_every_attachment(emails, result)
  claim has_every_phrase(emails, result)
  claim has_every_altered_original(emails, result)
  claim has_every_lookalike(lookalikes, result)
  claim has_every_omission(emails, result)
  claim has_every_fact(emails, result)
  claim has_none_spare(emails, lookalikes, result)

  listed = cover.choose(found)
  proof keeps_the_rules(emails, lookalikes, found, listed)
  proof covers_passages(emails, listed)
  proof covers_attachments(emails, listed)
  proof covers_phrases(emails, listed)
  listed
}

// Every passage is on the list, word for word apart from what's set aside, and as part of the same
// message.
pub spec fn has_every_passage(emails: [Email], listed: [Bool]) -> Bool {
  listed.size == emails.size and every e in 0..emails.size {
    every passage in emails[e].passages {
      any k in 0..emails.size {
        listed[k] and says(emails[k], passage.message, passage.wording)
      }
    }
  }
}

// Every attachment is on the list. One that's known only by name is there with its own message.
pub spec fn has_every_attachment(emails: [Email], listed: [Bool]) -> Bool {
  listed.size == emails.size and every e in 0..emails.size {
    every file in emails[e].attachments {
      any k in 0..emails.size {
        listed[k]
          and emails[k].attachments.has(file)
          and (file.digest is not none or emails[k].message() == emails[e].message())
      }
    }
  }
}

// Every phrase that's set aside anywhere is in an email on the list.
pub spec fn has_every_phrase(emails: [Email], listed: [Bool]) -> Bool {
  opaque
  listed.size == emails.size and every e in 0..emails.size {
    every text: Text {
      if has_phrase(emails[e], text) {
        any k in 0..emails.size { listed[k] and has_phrase(emails[k], text) }
      }
    }
  }
}

// These three rules are stated without pins, so that a pin can't be dropped unnoticed.

// An email whose words appear differently anywhere is never skipped.
pub spec fn has_every_altered_original(emails: [Email], listed: [Bool]) -> Bool {
  listed.size == emails.size and every e in 0..emails.size {
    if is_altered(emails, emails[e]) { listed[e] }
  }
}

// Nor is one that a reconstructed message may be.
pub spec fn has_every_lookalike(lookalikes: [List<Size>], listed: [Bool]) -> Bool {
  listed.size == lookalikes.size
    and every e in 0..listed.size { listed[e] or lookalikes[e].is_empty() }
}

// Nor is one that has a recipient whom a quotation of it leaves out.
pub spec fn has_every_omission(emails: [Email], listed: [Bool]) -> Bool {
  listed.size == emails.size and every e in 0..emails.size {
    if loses_someone(emails, emails[e]) { listed[e] }
  }
}

// All that's new in any email is on the list. A blind copy may be there in another spelling.
pub spec fn has_every_fact(emails: [Email], listed: [Bool]) -> Bool {
  opaque
  listed.size == emails.size and every e in 0..emails.size {
    every fact: Fact {
      if is_news_in(emails[e], fact, emails) and fact is not :blind_copy(_, _) {
        any k in 0..emails.size { listed[k] and shows(emails[k], fact) }
      }
    }
  }
}

// Each email on the list has a pin, or shows something that no other there does.
pub spec fn has_none_spare(emails: [Email], lookalikes: [List<Size>], listed: [Bool]) -> Bool {
  opaque
  listed.size == emails.size and lookalikes.size == emails.size and every e in 0..emails.size {
    if listed[e] {
      (any pin: Pin { has_pin(emails[e], pin, emails, lookalikes[e]) }) or any fact: Fact {
        is_news_in(emails[e], fact, emails) and is_only_in(e, fact, emails, listed)
      }
    }
  }
}

spec fn is_only_in(e: Int, fact: Fact, emails: [Email], listed: [Bool]) -> Bool {
  every k in 0..emails.size {
    if listed.get(k) == true { shows(emails[k], fact) == (k == e) }
  }
}
