import ./header { Header }

type Meaning = nothing | reply | forward

table Mark       | text: Str    | meaning: Meaning {
  reply          | "RE:"        | :reply
  forward        | "FW:"        | :forward
  long_forward   | "Fwd:"       | :forward
  external       | "[EXTERNAL]" | :nothing
  mixed_external | "[External]" | :nothing
  short_external | "[EXT]"      | :nothing
  small_external | "[ext]"      | :nothing
}

test "no run of tags and prefixes changes a topic, or hides a reply or a forward" (
  marks: List<(Mark, Bool)>,
) {
  topic = each("Bolts", "", "[Legal] Bolts", "[EXTRA] Bolts", "Bolts [EXT]", "Note: bolts")
  lead = marks.map(((mark, is_spaced)) => "{mark.text}{if is_spaced { " " } else { "" }}").join("")
  header = Header { subject: lead + topic }
  meaning = marks.map(it => it.0.meaning).first_where(it => it != :nothing) else :nothing
  expect header.topic() == topic
  expect (header.is_reply(), header.is_forward()) == (meaning == :reply, meaning == :forward)
}
