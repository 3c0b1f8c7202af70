// The reading list in order, and a verdict on each email: to read it, or what stands in for it.
import ./case { Case }
import ./cover
import ./facts { Fact }
import ./reasons { reasons_for }

// `has_boilerplate` says whether a switch touches a skipped email, or one that stands in for it.
pub type Verdict = read(reasons: List<Text>) | skip(covered_by: List<Size>, has_boilerplate: Bool)

// The emails to read, one conversation after another.
pub fn reading_list(case: Case) -> List<Int> {
  claim every email in 0..case.emails.size { result.has(email) == case.is_listed[email] }

  var rank = Map<Size, Int>()
  for i, conversation in case.conversations {
    for message in conversation.members { rank[message] = i }
  }

  listed = List.filled_by(case.emails.size, email => email).filter(email => case.is_listed[email])
  listed.sorted_by(email => rank[case.emails[email].message()])
}

// One for each email. The emails that stand in for a skipped one are on the list, and have all of
// it.
pub fn verdicts_of(case: Case) -> List<Verdict> {
  claim result.size == case.emails.size
  claim every e in 0..result.size { (result[e] is :read(_)) == case.is_listed[e] }
  claim every e in 0..result.size {
    if result[e] is :skip(others, has_boilerplate) {
      stand_in_for(others, case.facts[e], case.facts, case.is_listed)
        and has_boilerplate == is_any_touched(case, e, others)
    }
  }

  readers = readers_of(case.facts, case.is_listed)
  List.filled_by(case.emails.size, email => verdict_of(case, email, readers))
}

fn verdict_of(case: Case, email: Size, readers: Map<Fact, List<Size>>) -> Verdict {
  proved require email < case.facts.size and are_readers(readers, case.facts, case.is_listed)
  claim (result is :read(_)) == case.is_listed[email]
  claim if result is :skip(others, has_boilerplate) {
    stand_in_for(others, case.facts[email], case.facts, case.is_listed)
      and has_boilerplate == is_any_touched(case, email, others)
  }

  if not case.is_listed[email] {
    others = stand_ins(email, case.facts, case.is_listed, readers)
    is_touched = case.emails[email].is_touched() or others.any(it => case.emails[it].is_touched())
    return :skip(others, is_touched)
  }

  unique = case.facts[email].filter(fact => readers[fact].all(reader => reader == email))
  :read(reasons_for(case, email, unique))
}

spec fn is_any_touched(case: Case, email: Int, others: [Size]) -> Bool {
  any k in 0..case.emails.size {
    (k == email or others.has(k)) and any it in case.emails[k].passages { it.asides.size > 0 }
  }
}

spec fn stand_in_for(others: [Size], own: [Fact], facts: [List<Fact>], listed: [Bool]) -> Bool {
  opaque
  (every k in others { k < facts.size and listed.get(k) == true }) and every fact in own {
    any k in others { k < facts.size and facts[k].has(fact) }
  }
}

spec fn are_readers(readers: Map<Fact, List<Size>>, facts: [List<Fact>], listed: [Bool]) -> Bool {
  opaque
  every fact, found in readers {
    every k in found {
      k < facts.size and listed.get(k) == true and facts[k].has(fact)
    }
  }
}

// The emails on the list that have each fact.
fn readers_of(facts: [List<Fact>], listed: [Bool]) -> Map<Fact, List<Size>> {
  claim are_readers(result, facts, listed)

  var readers = cover.index(facts)
  for _, edit holders in readers { holders.retain(email => listed[email]) }

  readers
}

// A single email that has all of the facts, or else several that have them between them.
fn stand_ins(
  email: Size,
  facts: [List<Fact>],
  listed: [Bool],
  readers: Map<Fact, List<Size>>,
) -> List<Size> {
  proved require email < facts.size and are_readers(readers, facts, listed)
  claim stand_in_for(result, facts[email], facts, listed)

  own = facts[email]
  candidates = readers[own[0]]
  if candidates.first_where(it => own.all(fact => readers[fact].has(it))) is some(one) {
    return [one]
  }

  Set.of(own.map(fact => readers[fact][0])).keys().sorted()
}

pub fn skipped(case: Case) -> List<Int> {
  claim every email in 0..case.emails.size { result.has(email) != case.is_listed[email] }

  List.filled_by(case.emails.size, email => email).filter(email => not case.is_listed[email])
}

pub fn Verdict.word(self) -> Text {
  if self is :read(_) { "To read" } else { "Skip" }
}

pub fn Verdict.why(self, case: Case) -> Text {
  match self {
    :read(found) => found.join("; ")
    :skip(others, has_boilerplate) => {
      labels = others.map(it => case.emails[it].label).join(" and ")
      "All of it is in {labels}{if has_boilerplate { ", apart from boilerplate" } else { "" }}"
    }
  }
}
