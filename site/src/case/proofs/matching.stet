// The terms in which matching is proved to keep senders apart.
part of matching

spec fn Known.has_sender(self, number: Int, sender: Person) -> Bool {
  0 <= number < @messages.size and @messages[number].senders.has(sender)
}

// A passage with this sender can have this number, without contradicting an original's address.
spec fn Known.admits(self, number: Size, sender: Person) -> Bool {
  number >= @handed_over
    or (number < @messages.size and shares_address(sender, @messages[number].senders))
}

spec fn Known.admits_quotations(self, email: Email) -> Bool {
  every p in 1..email.passages.size {
    @admits(email.passages[p].message, email.passages[p].header.sender)
  }
}

// Each email differs at most in its quotations' numbers, which contradict no original's address.
spec fn Known.rematches(self, emails: [Email], earlier: [Email]) -> Bool {
  emails.size == earlier.size and every i in 0..emails.size {
    is_same_email(emails[i], earlier[i])
      and emails[i].message() == earlier[i].message()
      and @admits_quotations(emails[i])
  }
}

// Placing quotations leaves the senders of the originals as they were.
spec fn Known.extends(self, earlier: Known) -> Bool {
  @handed_over == earlier.handed_over and every number in 0..@handed_over {
    @messages[number].senders == earlier.messages[number].senders
  }
}

spec fn shares_address(sender: Person, others: [Person]) -> Bool {
  every other in others { not conflict(other.address, sender.address) }
}
