import ../helpers/boilerplate_samples { asked, asked_again, notice, notice_switch, with_follow_up }
import ../helpers/emails { from_ann, from_bo, lunch, note }
import ../helpers/piles { case_of, documents_of }

fn offered(texts: List<Text>, choices: Choices = Choices {}) -> Offers {
  offers_for(case_of(texts, on: choices.on).emails, suggestions_in(documents_of(texts)), choices)
}

fn outline(offers: [Offer]) -> List<Text> {
  offers.map(it => "{it.switch.title()} in {it.emails}: {it.example}")
}

expect offered([from_ann(), from_bo() + from_ann()])
  == Offers { clutter: [], suggested: [], typed: [] }

test "links, picture marks and curly quotes are offered with an example" {
  expect outline(offered([from_ann(text: asked), from_bo() + from_ann(text: asked_again)]).clutter)
    == [
      "Repeated links in 1: cy@bolt.example<mailto:cy@bolt.example>",
      "Picture marks in 1: [cid:image001.png@01DB8C3A]",
      "Curly quotes in 1: Don’t",
    ]
}

test "each prefix is offered, but not for a stamp above a header" {
  texts: List<Text> = [
    "TOP000001\n" + from_ann(text: "Hold this lot:\nLOT004471\nACME000101\nACME-000102"),
    from_bo() + from_ann(text: "Hold this lot:\nCONFIDENTIAL ACME000102\nLOT004471"),
  ]
  expect outline(offered(texts).clutter)
    == ["Page stamps ACME in 2: ACME000101", "Page stamps LOT in 2: LOT004471"]
}

test "a paragraph in three messages is suggested, whether or not it's on" {
  choices = Choices { on: if each(false, true) { [notice_switch] } else { [] } }
  expect offered(with_follow_up(), choices: choices).suggested
    == [Offer { switch: notice_switch, emails: 4 }]
}

test "one in two messages isn't, however many emails have it" {
  expect offered(with_follow_up()[..3].list()).suggested.is_empty()
}

test "one that she typed too has just one switch" {
  typed = Choices { on: [notice_switch], typed: [notice.trim()] }
  expect offered(with_follow_up(), choices: typed)
    == Offers { clutter: [], suggested: [], typed: [Offer { switch: notice_switch, emails: 4 }] }
}

test "suggestions have eight words or more, and the commonest comes first" {
  (seven, eight, nine) = ("a b c d e f g", "a b c d e f g h", "z b c d\ne f g h i")

  // In the last email the nine words fill whole lines, though they're no paragraph there.
  texts = List.filled_by(4, i => {
    note("P{i}", "9:07", "{seven}\n\n{if i < 3 { "{eight}\n" } else { "Hi." }}\n{nine}")
  })

  expect outline(offered(texts).suggested) == ["“z b c d e f g h i” in 4: ", "“{eight}” in 3: "]
}

test "a phrase is counted across a stamp only while that's set aside" {
  texts: List<Text> = [lunch(footer: notice.replace(" and may ", "\nACME000200\nand may "))]
  (on, emails) = each((List<Switch>(), 0), ([Switch.stamps("ACME")].list(), 1))
  expect offered(texts, choices: Choices { on, typed: [notice.trim()] }).typed[0].emails == emails
}

test "a switch that's on is offered though no email has it" {
  offers = offered([from_ann()], choices: Choices { on: [:stamps("ACME"), notice_switch, :links] })
  expect outline(offers.clutter) == ["Repeated links in 0: ", "Page stamps ACME in 0: "]
  expect offers.suggested == [Offer { switch: notice_switch }]
}
