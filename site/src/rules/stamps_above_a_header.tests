// Emails that have stamps above their headers.
import ../mail/intake { read_documents }
import ../helpers/emails { from_ann, from_bo }
import ../helpers/piles { case_as_labeled, findings_in }

fn findings_of(paste: Str) -> Text { findings_in(case_as_labeled(read_documents(paste))) }

test "stamps above a header label the email, and don't put it on the list" {
  quotation = each("", "ACME000103\n") + from_ann()
  expect findings_of("ACME000101\nMessage\n{from_ann()}=====\nACME000102\n{from_bo() + quotation}")
    == "2 messages: 0 missing, 0 altered. Read ACME000102"
}

test "nor do they tell two copies apart" {
  expect findings_of(
    "ACME000101\n{from_ann()}=====\nCONFIDENTIAL ACME000102\nMessage\n{from_ann()}"
  ) == "1 messages: 0 missing, 0 altered. Read ACME000101"
}
