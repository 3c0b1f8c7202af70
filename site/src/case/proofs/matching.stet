// The terms in which matching is proved to keep senders apart.
part of matching

spec fn Known.has_sender(self, number: Int, sender: Person) -> Bool {
  0 <= number < @messages.size and @messages[number].senders.has(sender)
}

// A passage with this sender can have this number, without contradicting an original's address.
spec fn Known.admits(self, number: Size, sender: Person, handed_over: Size) -> Bool {
  number >= handed_over
    or (number < @messages.size and shares_address(sender, @messages[number].senders))
}

// Placing quotations leaves the senders of the originals as they were.
spec fn Known.extends(self, earlier: Known, handed_over: Size) -> Bool {
  handed_over <= min(@messages.size, earlier.messages.size) and every number in 0..handed_over {
    @messages[number].senders == earlier.messages[number].senders
  }
}

spec fn shares_address(sender: Person, others: [Person]) -> Bool {
  every other in others { not conflict(other.address, sender.address) }
}
