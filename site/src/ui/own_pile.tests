import test_tabs { css, open_tab }

import ../sample/compose { Mail }

// Each conversation is a chain of six messages, whose third is withheld.
fn production(conversations: Int) -> Text {
  var text = ""
  for topic in 0..conversations {
    var quoting = ""
    for step in 0..6 {
      mail = Mail {
        sender: "p{topic}.{step % 2}@a.example",
        to: "all@a.example",
        sent: "March {1 + topic % 28}, 2025 9:{10 + 7 * step} AM",
        subject: "Topic {topic}",
        text: "This is message {step} about topic {topic}, and it goes on for a while. ".repeat(6),
        quoting,
      }

      quoting = mail.quoted()
      if step != 2 { text.add("{mail.document("").text}\n=====\n") }
    }
  }

  text
}

test "a thousand emails are taken in from one file" with test_tabs {
  set_time_limit(240s)
  tab = open_tab("/?case=own&view=reading")
  tab.click("Add emails")
  tab.add_file("production.txt", "text/plain", production(200).bytes)
  tab.drop_files(css(".drop"), ["production.txt"])
  expect tab.texts(css(".findings, .tally h2"))
    == ["1,000 emails hold 1,200 messages: 200 missing, 0 altered.", "200 of 1,000 emails to read"]
}
