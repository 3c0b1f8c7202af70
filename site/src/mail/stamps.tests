test "a stamp is a number alone on its line, perhaps with CONFIDENTIAL before or after it" {
  number = each("ACME000123", "ACME-000123", "ACME12345")
  line = each("N", "  N\t", "CONFIDENTIAL N", "N  CONFIDENTIAL", "CONFIDENTIAL\u{a0}N")
  stamp = read_stamp(line.replace("CONFIDENTIAL", "?").replace("N", number).replace("?", legend))
  expect stamp == Stamp { number, prefix: "ACME" }
}

test "no other line is one" {
  line = each(
    "",
    "ACME1234",
    "000123",
    "-000123",
    "Acme000123",
    "ACME 000123",
    "ACME--000123",
    "ACME000123.",
    "ACME000123A",
    "SEE ACME000123",
    "ACME000123 ACME000124",
    "CONFIDENTIAL",
    "NOT CONFIDENTIAL ACME000123",
  )
  expect read_stamp(line) is none
}
