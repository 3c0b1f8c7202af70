// The invented case. Each function writes a whole conversation, and returns only the part of it
// that was handed over.
import ../mail/document { Document }
import ./compose { Enclosure, Mail }

pub const title = "Alder Creek Growers v. Northgate Cold Storage"
pub const premise = """
  Four hundred tons of pears spoiled in Northgate's Room 4. Northgate says that the compressor
  failed without warning, and has handed over these emails. Everyone here is invented.
  """

const tomas = "Tomas Reyes <tomas@northgate.example>"
const dana = "Dana Whitlock <dana@northgate.example>"
const grant = "Grant Ellery <grant@northgate.example>"
const priya = "Priya Nair <priya@northgate.example>"
const marian = "Marian Voss <marian@northgate.example>"
const june = "June Akana <june@aldercreek.example>"
const owen = "Owen Pike <owen@coldline.example>"
const helen = "Helen Marsh <helen@cascademutual.example>"

const inspection = Enclosure { name: "room-4-inspection.pdf", contents: "Result: fail" }
const doctored_inspection = Enclosure { ..inspection, contents: "Result: pass" }
const estimate = Enclosure { name: "coldline-estimate.pdf", contents: "$48,200" }
const agreement = Enclosure { name: "storage-agreement.pdf", contents: "30°F, within a degree" }
const temperature_log = Enclosure { name: "temperature-log.csv", contents: "30,34,41,47" }

pub fn documents() -> List<Document> {
  mails = compressor() + replacement() + harvest() + alarm()
  List.filled_by(mails.size, i => mails[i].document("NCS-{101 + i}"))
}

fn compressor() -> List<Mail> {
  warning = Mail {
    sender: tomas,
    to: dana,
    sent: "August 11, 2025 8:42 AM",
    subject: "Room 4 compressor",
    text: """
      Dana, I opened up the Room 4 compressor this morning. There is metal in the oil and the
      bearings are badly worn. It will not last through harvest.

      We need to replace it before we load the room. My inspection sheet is attached.
      """,
    files: [inspection],
  }

  [warning] + budget(warning) + insurance(warning)
}

fn budget(warning: Mail) -> List<Mail> {
  request = Mail {
    sender: dana,
    to: grant,
    cc: tomas,
    sent: "August 11, 2025 10:17 AM",
    subject: "RE: Room 4 compressor",
    text: """
      Grant, see below. A new unit is about $48,000. The Alder Creek pears arrive on September 8,
      so I need your approval this week.
      """,
    quoting: warning.quoted(),
  }

  refusal = Mail {
    sender: grant,
    to: dana,
    sent: "August 11, 2025 6:05 PM",
    subject: "RE: Room 4 compressor",
    text: """
      Not this quarter. Run it until it breaks. That is what we pay insurance for.

      And leave Tomas off these from now on.
      """,
    quoting: request.quoted(),
  }

  protest = Mail {
    sender: dana,
    to: grant,
    bcc: "dwhitlock@homemail.example",
    sent: "August 12, 2025 7:31 AM",
    subject: "RE: Room 4 compressor",
    text: "I will do as you say, but I want it on record that I disagree.",
    quoting: refusal.quoted(),
  }

  shrug = Mail {
    sender: grant,
    to: dana,
    sent: "August 12, 2025 9:48 AM",
    subject: "RE: Room 4 compressor",
    text: "Noted. We will look at it again in January.",
    quoting: protest.quoted(),
  }

  price = Mail {
    sender: tomas,
    to: dana,
    cc: grant,
    sent: "August 14, 2025 3:26 PM",
    subject: "RE: Room 4 compressor",
    text: "Coldline can install on the 26th if we sign by Monday. Estimate attached.",
    files: [estimate],
    quoting: request.quoted(),
  }

  hold = Mail {
    sender: dana,
    to: tomas,
    sent: "August 18, 2025 8:09 AM",
    subject: "RE: Room 4 compressor",
    text: "It is on hold. Change the oil and do what you can. I am sorry.",
    quoting: price.quoted(),
  }

  forecast = Mail {
    sender: tomas,
    to: dana,
    sent: "August 18, 2025 8:55 AM",
    subject: "RE: Room 4 compressor",
    text: "Fresh oil buys us six weeks, maybe seven. Please do not put fruit in there.",
    quoting: hold.quoted(),
  }

  // The request was collected from two mailboxes.
  [request, request, protest, shrug, price, hold, forecast]
}

fn insurance(warning: Mail) -> List<Mail> {
  softened = warning.text
    .replace("is metal", "is no metal")
    .replace("badly", "lightly")
    .replace("will not last", "will last")
    .replace("before we load", "after we empty")
  filing = Mail {
    sender: grant,
    to: helen,
    sent: "October 9, 2025 11:12 AM",
    subject: "FW: Room 4 compressor",
    text: """
      Ms. Marsh, in support of our claim: as you can see, our own technician cleared the unit in
      August. The failure came without any warning.
      """,
    files: [doctored_inspection],
    quoting: Mail { ..warning, text: softened }.quoted(),
  }

  question = Mail {
    sender: helen,
    to: grant,
    sent: "October 10, 2025 2:37 PM",
    subject: "RE: Room 4 compressor",
    text: "Thank you. Before we pay, I would like twenty minutes with Mr. Reyes.",
    quoting: filing.quoted(),
  }

  worry = Mail {
    sender: grant,
    to: marian,
    sent: "October 10, 2025 2:51 PM",
    subject: "FW: Room 4 compressor",
    text: "She wants to talk to Tomas. Can he be at the Yakima plant for a few weeks?",
    quoting: question.quoted(),
  }

  transfer = Mail {
    sender: marian,
    to: grant,
    sent: "October 10, 2025 4:14 PM",
    subject: "RE: Room 4 compressor",
    text: "He starts there on Monday.",
    quoting: worry.quoted(),
  }

  [filing, question, transfer]
}

fn replacement() -> List<Mail> {
  offer = Mail {
    sender: owen,
    to: tomas,
    sent: "August 14, 2025 1:03 PM",
    subject: "Estimate for a new unit",
    text: "Tomas, here is the estimate. I have one unit in stock and can hold it a week.",
    files: [estimate],
  }

  decline = Mail {
    sender: tomas,
    to: owen,
    sent: "August 19, 2025 9:22 AM",
    subject: "Re: Estimate for a new unit",
    text: "They turned it down. How long would you give the old one?",
    quoting: offer.marked(),
  }

  opinion = Mail {
    sender: owen,
    to: tomas,
    sent: "August 19, 2025 11:46 AM",
    subject: "Re: Estimate for a new unit",
    text: "Under a full load, early October. I told Mr. Ellery the same on the phone.",
    quoting: decline.marked(),
  }

  thanks = Mail {
    sender: tomas,
    to: owen,
    cc: dana,
    sent: "August 19, 2025 12:09 PM",
    subject: "Re: Estimate for a new unit",
    text: "Thanks, Owen. Copying Dana so that she has it in writing.",
    quoting: opinion.marked(),
  }

  [offer, decline, thanks]
}

fn harvest() -> List<Mail> {
  inquiry = Mail {
    sender: june,
    to: priya,
    sent: "August 25, 2025 10:04 AM",
    subject: "Space for the pear harvest",
    text: """
      Priya, we expect 400 tons of Anjou, which is our whole year. Can you confirm that the room
      has been inspected and will hold 30°F until March?
      """,
  }

  handoff = Mail {
    sender: priya,
    to: dana,
    cc: grant,
    sent: "August 25, 2025 10:41 AM",
    subject: "FW: Space for the pear harvest",
    text: "Room 4 is the only one big enough. Can I tell her yes?",
    quoting: inquiry.quoted(),
  }

  caution = Mail {
    sender: dana,
    to: priya,
    cc: grant,
    sent: "August 25, 2025 1:19 PM",
    subject: "RE: Space for the pear harvest",
    text: "It was inspected. I would not tell her that it passed.",
    quoting: handoff.quoted(),
  }

  order = Mail {
    sender: grant,
    to: priya,
    cc: dana,
    sent: "August 25, 2025 1:33 PM",
    subject: "RE: Space for the pear harvest",
    text: "Tell her that it was inspected, and get the agreement signed.",
    quoting: caution.quoted(),
  }

  promise = Mail {
    sender: priya,
    to: june,
    sent: "August 26, 2025 9:15 AM",
    subject: "RE: Space for the pear harvest",
    text: "Good news, June. Room 4 is yours, and it was inspected just this month.",
    files: [agreement],
    quoting: inquiry.quoted(),
  }

  relief = Mail {
    sender: june,
    to: priya,
    sent: "August 26, 2025 4:52 PM",
    subject: "RE: Space for the pear harvest",
    text: "That is a weight off my mind. The first trucks will come on the 8th.",
    quoting: promise.quoted(),
  }

  [inquiry, handoff, order, promise, relief]
}

fn alarm() -> List<Mail> {
  alert = Mail {
    sender: "Plant Monitor <monitor@northgate.example>",
    to: tomas,
    sent: "October 4, 2025 2:13 AM",
    subject: "ALARM: Room 4 at 47°F",
    text: "Compressor 4 has stopped. This is its ninth alarm in 30 days. Log attached.",
    files: [temperature_log],
  }

  report = Mail {
    sender: tomas,
    to: dana,
    sent: "October 4, 2025 2:58 AM",
    subject: "FW: ALARM: Room 4 at 47°F",
    text: "It has seized. I am here now. There is nowhere to move the fruit.",
    quoting: alert.quoted(),
  }

  escalation = Mail {
    sender: dana,
    to: tomas,
    cc: "{marian}; {grant}",
    sent: "October 4, 2025 6:20 AM",
    subject: "RE: ALARM: Room 4 at 47°F",
    text: "The nearest unit is nine days out. Someone has to call Alder Creek today.",
    quoting: report.quoted(),
  }

  silence = Mail {
    sender: marian,
    to: grant,
    sent: "October 6, 2025 8:27 AM",
    subject: "RE: What we tell the growers",
    text: "Agreed. Nothing more in writing. Call me.",
  }

  [report, escalation, escalation, silence]
}
