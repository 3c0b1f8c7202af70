// Helpers that write the emails of the tests on boilerplate.
import ./piles { ann_lee, bo_kim, note }

// Ann's email, or a quotation of it.
pub fn bolts(text: Str = "Hold the bolts.") -> Text {
  note(ann_lee, "9:07 AM", text, fields: "To: {bo_kim}\nSubject: Bolts")
}

// Bo's reply.
pub fn reply(quotation: Str = bolts()) -> Text {
  note(bo_kim, "11:00 AM", "Shipping now.", fields: "To: {ann_lee}\nSubject: RE: Bolts") + quotation
}
