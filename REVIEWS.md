# Reviews

## January 8, 2027, at 9ff3299

I used the release build in Chromium, with some 50 small piles that were pasted or opened as .txt,
.eml and .mbox files, and read back the chronology, the reading list and the request. They had 30
ways to write a date, odd lists of people, MIME and HTML shapes, one email inside another, the same
email twice, and files that were empty or cut short. I also tried two tabs, full storage (it warns),
removing and adding, and switches across a reload.

45 random piles of odd text, with switches on, gave no panic, and each had a row for every message.
3,000 emails, a thread 200 deep, 200 recipients, a 20,000-word rewrite and a 20 MB attachment each
took under 10 seconds to add. I didn't try other browsers, or open the downloads in Excel.

### Bugs, worst first

Below, Ann is `Ann Lee <alee@acme.example>`, and Bo Kim and Cy Fox have addresses like hers. **A** is
her email to Bo on March 3, 2025 at 9:07 AM, "Bolts", which says "Hold the bolts." **B** is his reply
at 11:00 AM, "Shipping now." A quotation has From, Sent, To and Subject lines, unless I say otherwise.

1. **Recipients vanish from a list that has both commas and a semicolon.**
   - Input: A as an .eml with the standard group form
     `To: Legal: Bo Kim <bkim@acme.example>, Cy Fox <cfox@acme.example>;`, and B, which quotes it as
     sent to Bo alone. It's the same with `To: Bo…, Cy…, undisclosed-recipients:;`, or a pasted
     `To: Bo…, Cy…;`.
   - Right: A is to Bo and Cy, and is listed with "A quotation in b.txt leaves out Cy Fox" (README,
     *leaves someone out*). That's what happens with a plain `To: Bo…, Cy…`.
   - Seen: A is skipped, "All of it is in b.txt". Cy isn't in the chronology's To, and a search for
     "Cy Fox" finds nothing. There's no warning.

2. **A quotation in an HTML email's `<pre>` isn't seen, so an altered email is skipped.**
   - Input: B as an HTML-only .eml whose body is `<pre>`, "Shipping now.", a blank line, the four
     header lines of A, a blank line, "Ship the bolts." and `</pre>`. Add A, and a reply from Cy that
     quotes A faithfully.
   - Right: a mail program shows those as separate lines, in Outlook's style. So A is marked Altered
     and is never skipped (SPEC.md). With A withheld, it's reconstructed and requested.
   - Seen: "0 altered", and A is skipped. Bo's Text in the chronology is "Shipping now. From: Ann Lee
     Sent: March 3, 2025 9:07 AM To: Bo Kim Subject: Bolts Ship the bolts." A forward of that shape,
     alone in the pile, gives "0 missing" and no request.

3. **Two emails sent in one minute are taken for copies, and an attachment is never read.**
   - Input: paste ACME001 and ACME002, both from Ann to Bo, "Scan", "See attached.", with
     `Attachments: scan.pdf`. One has `Sent: 3/3/2025 9:07:05 AM`, and the other `9:07:50 AM`.
   - Right: two messages and two rows, and both are read. The seconds show that there were two, so
     README's "where nothing in the pile shows" doesn't apply, and files known only by name are never
     the same in two messages (rule 2).
   - Seen: "2 emails hold 1 message", and ACME002 is skipped, "All of it is in ACME001". With a.pdf
     and b.pdf both are read, but the chronology has one row with both files.

4. **"On behalf of" loses the person for whom an email was sent.**
   - Input: A as an .eml with `Sender: Pat Cole <pcole@acme.example>`. B quotes it as Outlook does,
     `From: Pat Cole <pcole@acme.example> On Behalf Of Ann Lee`.
   - Right: two messages, none missing. If B's quotation says "Ship the bolts.", A is never skipped.
   - Seen: the letter requests "The email from Pat Cole", which was handed over, and the chronology
     has it twice. With the changed words, and a faithful Gmail quotation in another reply, A is
     skipped with "0 altered".
   - Also, paste an email with `From: Pat Cole <…> on behalf of Ann Lee <…>`. README says that its
     header shows its names as written. But Ann isn't in the message's header or the chronology, and
     a search for "Ann" finds nothing. She's only in the folded plain text.

5. **Reading an .eml changes its numbers and words.** A row's Text must be word for word (TICKET.md).
   - HTML-only `Rated for 10<sup>6</sup> cycles.` reads "Rated for 106 cycles.", and
     `1<sup>1</sup>/<sub>2</sub> inch` reads "11/2 inch". If a reply quotes the first as a plain
     "106", the original is skipped with "0 altered". They should keep their values, and differ.
   - HTML-only `<p>Options:</p><ol><li>Recall</li><li>Ship</li></ol>` reads "Options: Recall Ship",
     without the numbers that a reply's "Do 2." refers to. A faithful quotation with "1." and "2."
     marks it Altered. It should keep the numbers.
   - In `text/plain; format=flowed; delsp=yes`, a line that ends "inspec " above "tion is done."
     reads "inspec tion", and a faithful quotation marks it Altered. RFC 3676 makes it "inspection".

6. **One recipient with a comma in her name becomes two people.**
   - Input: A as an .eml to `"De Luca, Maria" <mdeluca@acme.example>`, and her reply, which quotes it
     faithfully with Outlook's `To: De Luca, Maria`.
   - Right: A is skipped, nothing is requested, and nobody is left out.
   - Seen: "A quotation in b.txt leaves out De Luca, Maria", and the letter asks for "Any separate
     message from Lee, Ann to De Luca; Maria". With A withheld, the map says "− 2 people" at her own
     reply. The chronology also splits `Bo Kim, Esq. <…>` into "Bo Kim; Esq. <…>", and an .eml's
     encoded "de la Peña, José" into "de la Peña; José <…>".

7. **An email with its own Bates line is requested as missing.**
   - Input: paste A with `Bates: ACME001`, then a line of dashes, a blank line, and Cy's "Lunch" with
     `Bates: ACME003`. It's the same with no dashes and no blank line between the two.
   - Right: two emails. README says that a header is a quotation's "unless it follows `=====` or has
     a Bates number".
   - Seen: the preview finds 1 email. Cy's is "Reconstructed from ACME001", and the letter asks for it.

### For the owner to decide

README.md names these gaps. I saw each, and each could hurt a user.

- **A withheld email can go unrequested.** Ann's "Approved." of 3:07 PM is handed over, and Bo's
  reply of 9:30 AM quotes an "Approved." of 9:07 AM on that subject. With her 14-word signature it
  isn't "short", so it passes for a time zone's difference, and the letter doesn't ask for it.
- **An altered email can be skipped.** "Not approved." is skipped if one reply quotes it faithfully,
  and another as "Approved." under a date alone. So is an email whose line LOT12345 is quoted as
  LOT99999, once the stamps LOT are switched on. The chronology then has neither number.
- **Words can be lost without warning.** "They failed testing." is nowhere if only an email's HTML
  version has it. Nor is a link's address, and a price that a style strikes out reads as if it stood.
- **An attached email isn't opened.** Its words aren't in the chronology, and if another email quotes
  it, the letter requests it. A German quotation isn't seen, and counts as the replier's own words.
- **Dates with the day first are misread.** 04/03/2025 is April 3, even beside 13/03/2025, so the
  chronology has them in the wrong order, and doesn't show how they were written.
- **The request can have false items that can't be struck.** An itinerary becomes "The email from
  Seattle to Boston", and the writer's words under it go to Seattle's row of the chronology. An email
  from Robert Kim that's quoted as from Bob Kim is requested, and has two rows.
- **"Altered in" can be wrong, and the chronology shows no doubt.** It's put on Ann's 9:07 email when
  a reply quotes her withheld 10:07 one with the same long notice, and on her 9:08 email when a
  faithful quotation of 9:07 says 9:08. A message and the email that it "may be" get no note.
- **A skipped email's Cc is in no listed email,** if its only quotation is in Gmail's style.
- **The formula guard changes a row's words:** "Thanks,-Ann" becomes "Thanks,'-Ann".

README.md doesn't name these, but an owner could have wanted them.

- **Two emails can share a label.** With two files named "RE Bolts.eml", the download says to skip
  RE Bolts.eml since "All of it is in RE Bolts.eml". And if the last pasted email, DOC-002, is removed,
  the next one becomes DOC-002, so an earlier download then cites the wrong email.
- **One email can have two rows,** if two custodians' copies are printed in different time zones, or
  both give a date alone.
- **A missing message can lack recipients that the pile shows.** If its first quotation gives only To,
  and a second adds Cc and Bcc, those are in neither its header nor its row of the chronology.
