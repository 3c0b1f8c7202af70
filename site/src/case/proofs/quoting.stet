// What it takes to prove that the search finds every quoted message.
part of quoting

spec fn are_recorded(passages: [Passage], email: Email, direct: Map<Size, List<Size>>) -> Bool {
  every quote in passages {
    if quoter_of(quote, email) is some(outer) {
      direct.has(outer) and direct[outer].has(quote.message)
    }
  }
}

spec fn is_followed(message: Size, found: Set<Size>, emails: [Email]) -> Bool {
  every inner: Size {
    if quotes_directly(emails, message, inner) { found.has(inner) }
  }
}

// A set that has all that its members quote directly has all that they quote at any depth.
proof fn has_every_depth(emails: [Email], outer: Size, found: Set<Size>, depth: Int) {
  require is_followed(outer, found, emails) and every it in found { is_followed(it, found, emails) }
  claim every inner: Size {
    if quotes_at(emails, outer, inner, depth) { found.has(inner) }
  }

  if depth > 0 { has_every_depth(emails, outer, found, depth - 1) }
}
