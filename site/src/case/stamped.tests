// Emails that have stamps above their headers.
import ../mail/intake { read_documents }
import ./case { Case }
import ../helpers/cluttered { bolts, reply }
import ../helpers/piles { findings_in }

fn findings_of(paste: Str) -> Text {
  findings_in(Case.of(Map.of(read_documents(paste), document => (document.id(), document))))
}

test "stamps above a header label the email, and don't put it on the list" {
  quotation = each("", "ACME000103\n") + bolts()
  expect findings_of("ACME000101\nMessage\n{bolts()}=====\nACME000102\n{reply(quotation)}")
    == "2 messages: 0 missing, 0 altered. Read ACME000102"
}

test "nor do they tell two copies apart" {
  expect findings_of("ACME000101\n{bolts()}=====\nCONFIDENTIAL ACME000102\nMessage\n{bolts()}")
    == "1 messages: 0 missing, 0 altered. Read ACME000101"
}
