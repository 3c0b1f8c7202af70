import ./asides { remainder }

fn without_clutter(text: Str) -> Text { remainder(text, clutter_in(text)) }

test "a link that repeats the address before it is set aside" {
  address = each("cy@bolt.example", "www.bolt.example/a?b=1", "https://bolt.example")
  link = "{each("", " ", "\n")}<{each("", "mailto:", "http://", "https://")}{address}>"
  opening = each("", "Ask ", "Cy <", "('", "Email:")
  expect without_clutter("{opening}{address}{link}.") == "{opening}{address}."
}

test "any other link still counts" {
  text = each(
    "cy@bolt.example<mailto:eve@else.example>",
    "lucy@bolt.example<mailto:cy@bolt.example>",
    "ann.cy@bolt.example<cy@bolt.example>",
    "o'neil@bolt.example<neil@bolt.example>",
    "écy@bolt.example<cy@bolt.example>",
    "www.bolt.example<http://bolt.example>",
    "bolt.example<http://bolt.example/secret>",
    "bolt.example<ftp://bolt.example>",
    "cy@bolt.example, <cy@bolt.example>",
    "cy@bolt.example<cy@bolt.example",
    "Cy Fox <cy@bolt.example>",
    "not <not>",
    "<>",
    "a.b<mailto:>",
  )
  expect clutter_in(text).is_empty()
}

expect without_clutter("[cid:image001.png@01DB8C3A]Logo[cid:é].") == "Logo."
expect clutter_in("[cid:image001 Do not ship [sic] [cid:a\nb] [cid [image]").is_empty()

expect without_clutter("“Don’t” ‘go’ – it's …") == `"Don't" 'go' – it's …`

expect without_clutter("ACME000101\nSee ACME000102.\n CONFIDENTIAL LOT-004471\né")
  == "\nSee ACME000102.\n\né"

test "any text can be searched" (text: Text) { expect without_clutter(text).size <= text.size }
