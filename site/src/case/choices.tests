test "a typed phrase starts on, is kept while it's off, and is off once it's removed" {
  var choices = Choices { on: [:links] }
  expect choices.add_phrase(" Do not\nprint. ") and choices.add_phrase("Do  not print.")
  expect choices == Choices { on: [:links, :phrase("Do not print.")], typed: ["Do not print."] }
  if each(false, true) {
    choices.turn(:phrase("Do not print."), false)
    expect choices == Choices { on: [:links], typed: ["Do not print."] }
  }

  choices.remove_phrase("Do not print.")
  expect choices == Choices { on: [:links] }
}

test "a blank phrase is refused" {
  var choices = Choices {}
  expect not choices.add_phrase(each("", " \n\t", "\u{a0}\u{200b}")) and choices == Choices {}
}
