// The usual emails of the tests. Ann writes to Bo, and he, Cy and Diane each answer her. An email
// quotes whatever is joined on after it, as in `from_bo() + from_ann()`.

pub const ann_lee = "Ann Lee <alee@acme.example>"
pub const bo_kim = "Bo Kim <bkim@acme.example>"
pub const cy_fox = "Cy Fox <cfox@acme.example>"
pub const diane_ray = "Diane Ray <dray@acme.example>"
pub const pat_cole = "Pat Cole <pcole@acme.example>"

// Any message that's sent on March 3, 2025.
pub fn note(sender: Str, clock: Str, text: Str, fields: Str = "Subject: Bolts") -> Text {
  "From: {sender}\nSent: March 3, 2025 {clock}\n{fields}\n\n{text}\n\n"
}

pub fn from_ann(
  sender: Str = ann_lee,
  clock: Str = "9:07 AM",
  to: Str = bo_kim,
  subject: Str = "Bolts",
  text: Str = "Hold the bolts.",
) -> Text {
  note(sender, clock, text, fields: "To: {to}\nSubject: {subject}")
}

// Her email as the tests of misquotation need it. It has a second recipient, and to drop one word
// both reverses it and leaves too little for the two wordings to be alike.
pub fn refusal(
  sender: Str = ann_lee,
  clock: Str = "9:07 AM",
  subject: Str = "Bolts",
  text: Str = "Not approved.",
) -> Text {
  from_ann(sender: sender, clock: clock, to: "{bo_kim}; {cy_fox}", subject: subject, text: text)
}

// Gmail quotes her with no recipients or subject.
pub fn gmail_quotation(sender: Str = ann_lee) -> Text {
  "On Mon, Mar 3, 2025 at 9:07 AM {sender} wrote:\n> Hold the bolts.\n"
}

// Anyone's reply to her.
pub fn answer(
  sender: Str,
  clock: Str,
  text: Str,
  to: Str = ann_lee,
  subject: Str = "RE: Bolts",
) -> Text {
  note(sender, clock, text, fields: "To: {to}\nSubject: {subject}")
}

pub fn from_bo(clock: Str = "11:00 AM", to: Str = ann_lee, subject: Str = "RE: Bolts") -> Text {
  answer(bo_kim, clock, "Shipping now.", to: to, subject: subject)
}

pub fn from_cy(clock: Str = "11:30 AM") -> Text { answer(cy_fox, clock, "Noted.") }

pub fn from_diane(clock: Str = "12:15 PM") -> Text { answer(diane_ray, clock, "Why?") }

// An email that has nothing to do with the others. If `sent` is empty, it has no Sent line.
pub fn lunch(sent: Str = "March 3, 2025 10:00 AM", footer: Str = "") -> Text {
  sent_line = if sent.is_empty() { "" } else { "Sent: {sent}\n" }
  "From: {cy_fox}\n{sent_line}To: {bo_kim}\nSubject: Lunch\n\nLunch is at noon.{footer}\n"
}

// The same email as a mail program sends it.
pub fn as_sent(email: Str) -> Text { "MIME-Version: 1.0\n{email.replace_first("Sent:", "Date:")}" }
