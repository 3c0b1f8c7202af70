// Which messages quote which, at any depth. A chain of quotations can run from one email into
// another, and doctored emails can make it a circle.
import ../mail/email { Email, Passage }
import ./cover

part proofs/quoting

pub spec fn quotes(emails: [Email], outer: Size, inner: Size) -> Bool {
  opaque
  any depth: Int { quotes_at(emails, outer, inner, depth) }
}

// `depth` is the number of messages between the two.
spec fn quotes_at(emails: [Email], outer: Size, inner: Size, depth: Int) -> Bool {
  if depth <= 0 { return quotes_directly(emails, outer, inner) }
  any middle: Size {
    quotes_at(emails, outer, middle, depth - 1) and quotes_directly(emails, middle, inner)
  }
}

spec fn quotes_directly(emails: [Email], outer: Size, inner: Size) -> Bool {
  opaque
  any email in emails {
    any quote in email.passages { quote.message == inner and quoter_of(quote, email) == outer }
  }
}

fn quoter_of(quote: Passage, email: Email) -> Size? {
  email.passages.get(try quote.quoted_by)?.message
}

pub type Quoting {
  direct: Map<Size, List<Size>>,
  // Each search is kept, since a long thread is asked about many times.
  searched: Map<Size, Set<Size>> = Map(),
  pub readonly emails: ProofOnly<[Email]>,
}
  claim every outer, found in @searched {
    every inner: Size { found.has(inner) == quotes(@emails, outer, inner) }
  }
  claim every outer, inners in @direct {
    every inner in inners { quotes_directly(@emails, outer, inner) }
  }
  claim every outer: Size {
    every inner: Size {
      if quotes_directly(@emails, outer, inner) { @direct.has(outer) and @direct[outer].has(inner) }
    }
  }

pub fn Quoting.new(emails: [Email]) -> Quoting {
  claim result.emails == emails

  var direct = Map<Size, List<Size>>()
  for e, email in emails {
    for quote in email.passages {
      invariant every done in emails[..e] { are_recorded(done.passages, done, direct) }

      quoter = quoter_of(quote, email) else continue
      direct.get_or_insert(quoter, []).push_unique(quote.message)
    }
  }

  Quoting { direct, emails: proof_only(emails) }
}

pub fn Quoting.has_chain(edit self, outer: Size, inner: Size) -> Bool {
  claim result == quotes(@emails, outer, inner)
  claim identical(@emails, old @emails)

  if not @searched.has(outer) { @searched[outer] = @under(outer) }
  @searched[outer].has(inner)
}

// All the messages that this one quotes.
fn Quoting.under(self, outer: Size) -> Set<Size> {
  claim every inner: Size { result.has(inner) == quotes(@emails, outer, inner) }

  var found = Set<Size>(), latest: List<Size> = [outer], depth = 0
  while not latest.is_empty() {
    invariant every it in found { quotes(@emails, outer, it) }
    invariant every it in latest {
      if depth == 0 { it == outer } else { quotes_at(@emails, outer, it, depth - 1) }
    }

    invariant every it: Size {
      if it == outer or found.has(it) { latest.has(it) or is_followed(it, found, @emails) }
    }

    next = cover.look_up(latest, @direct)
    prove every it in next { quotes_at(@emails, outer, it, depth) }
    latest = next.filter(it => not found.has(it))
    found.extend(latest)
    prove every it in next { found.has(it) }
    depth += 1
  }

  prove every deep: Int {
    every inner: Size {
      if quotes_at(@emails, outer, inner, deep) { found.has(inner) }
    }
  } by {
    has_every_depth(@emails, outer, found, deep)
  }

  found
}
