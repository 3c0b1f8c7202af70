# Reviews

Bugs 1, 4, 8, 9, 10 and 11 have been fixed, and so has the wrapped To line in bug 14. The rest stand.

## January 8, 2027, at 9ff3299

I used the release build in Chromium, with some 50 small piles that were pasted or opened as .txt,
.eml and .mbox files, and read back the chronology, the reading list and the request. They had 30
ways to write a date, odd lists of people, MIME and HTML shapes, one email inside another, the same
email twice, and files that were empty or cut short. I also tried two tabs, full storage (it warns),
removing and adding, and switches across a reload.

45 random piles of odd text, with switches on, gave no panic, and each had a row for every message.
3,000 emails, a thread 200 deep, 200 recipients, a 20,000-word rewrite and a 20 MB attachment each
took under 10 seconds to add. I didn't try other browsers, or open the downloads in Excel.

### Bugs, worst first

Below, Ann is `Ann Lee <alee@acme.example>`, and Bo Kim and Cy Fox have addresses like hers. **A** is
her email to Bo on March 3, 2025 at 9:07 AM, "Bolts", which says "Hold the bolts." **B** is his reply
at 11:00 AM, "Shipping now." A quotation has From, Sent, To and Subject lines, unless I say otherwise.

1. **Recipients vanish from a list that has both commas and a semicolon.**
   - Input: A as an .eml with the standard group form
     `To: Legal: Bo Kim <bkim@acme.example>, Cy Fox <cfox@acme.example>;`, and B, which quotes it as
     sent to Bo alone. It's the same with `To: Bo…, Cy…, undisclosed-recipients:;`, or a pasted
     `To: Bo…, Cy…;`.
   - Right: A is to Bo and Cy, and is listed with "A quotation in b.txt leaves out Cy Fox" (README,
     *leaves someone out*). That's what happens with a plain `To: Bo…, Cy…`.
   - Seen: A is skipped, "All of it is in b.txt". Cy isn't in the chronology's To, and a search for
     "Cy Fox" finds nothing. There's no warning.

2. **A quotation in an HTML email's `<pre>` isn't seen, so an altered email is skipped.**
   - Input: B as an HTML-only .eml whose body is `<pre>`, "Shipping now.", a blank line, the four
     header lines of A, a blank line, "Ship the bolts." and `</pre>`. Add A, and a reply from Cy that
     quotes A faithfully.
   - Right: a mail program shows those as separate lines, in Outlook's style. So A is marked Altered
     and is never skipped (SPEC.md). With A withheld, it's reconstructed and requested.
   - Seen: "0 altered", and A is skipped. Bo's Text in the chronology is "Shipping now. From: Ann Lee
     Sent: March 3, 2025 9:07 AM To: Bo Kim Subject: Bolts Ship the bolts." A forward of that shape,
     alone in the pile, gives "0 missing" and no request.

3. **Two emails sent in one minute are taken for copies, and an attachment is never read.**
   - Input: paste ACME001 and ACME002, both from Ann to Bo, "Scan", "See attached.", with
     `Attachments: scan.pdf`. One has `Sent: 3/3/2025 9:07:05 AM`, and the other `9:07:50 AM`.
   - Right: two messages and two rows, and both are read. The seconds show that there were two, so
     README's "where nothing in the pile shows" doesn't apply, and files known only by name are never
     the same in two messages (rule 2).
   - Seen: "2 emails hold 1 message", and ACME002 is skipped, "All of it is in ACME001". With a.pdf
     and b.pdf both are read, but the chronology has one row with both files.

4. **"On behalf of" loses the person for whom an email was sent.**
   - Input: A as an .eml with `Sender: Pat Cole <pcole@acme.example>`. B quotes it as Outlook does,
     `From: Pat Cole <pcole@acme.example> On Behalf Of Ann Lee`.
   - Right: two messages, none missing. If B's quotation says "Ship the bolts.", A is never skipped.
   - Seen: the letter requests "The email from Pat Cole", which was handed over, and the chronology
     has it twice. With the changed words, and a faithful Gmail quotation in another reply, A is
     skipped with "0 altered".
   - Also, paste an email with `From: Pat Cole <…> on behalf of Ann Lee <…>`. README says that its
     header shows its names as written. But Ann isn't in the message's header or the chronology, and
     a search for "Ann" finds nothing. She's only in the folded plain text.

5. **Reading an .eml changes its numbers and words.** A row's Text must be word for word (TICKET.md).
   - HTML-only `Rated for 10<sup>6</sup> cycles.` reads "Rated for 106 cycles.", and
     `1<sup>1</sup>/<sub>2</sub> inch` reads "11/2 inch". If a reply quotes the first as a plain
     "106", the original is skipped with "0 altered". They should keep their values, and differ.
   - HTML-only `<p>Options:</p><ol><li>Recall</li><li>Ship</li></ol>` reads "Options: Recall Ship",
     without the numbers that a reply's "Do 2." refers to. A faithful quotation with "1." and "2."
     marks it Altered. It should keep the numbers.
   - In `text/plain; format=flowed; delsp=yes`, a line that ends "inspec " above "tion is done."
     reads "inspec tion", and a faithful quotation marks it Altered. RFC 3676 makes it "inspection".

6. **One recipient with a comma in her name becomes two people.**
   - Input: A as an .eml to `"De Luca, Maria" <mdeluca@acme.example>`, and her reply, which quotes it
     faithfully with Outlook's `To: De Luca, Maria`.
   - Right: A is skipped, nothing is requested, and nobody is left out.
   - Seen: "A quotation in b.txt leaves out De Luca, Maria", and the letter asks for "Any separate
     message from Lee, Ann to De Luca; Maria". With A withheld, the map says "− 2 people" at her own
     reply. The chronology also splits `Bo Kim, Esq. <…>` into "Bo Kim; Esq. <…>", and an .eml's
     encoded "de la Peña, José" into "de la Peña; José <…>".

7. **An email with its own Bates line is requested as missing.**
   - Input: paste A with `Bates: ACME001`, then a line of dashes, a blank line, and Cy's "Lunch" with
     `Bates: ACME003`. It's the same with no dashes and no blank line between the two.
   - Right: two emails. README says that a header is a quotation's "unless it follows `=====` or has
     a Bates number".
   - Seen: the preview finds 1 email. Cy's is "Reconstructed from ACME001", and the letter asks for it.

### For the owner to decide

README.md names these gaps. I saw each, and each could hurt a user.

- **A withheld email can go unrequested.** Ann's "Approved." of 3:07 PM is handed over, and Bo's
  reply of 9:30 AM quotes an "Approved." of 9:07 AM on that subject. With her 14-word signature it
  isn't "short", so it passes for a time zone's difference, and the letter doesn't ask for it.
- **An altered email can be skipped.** "Not approved." is skipped if one reply quotes it faithfully,
  and another as "Approved." under a date alone. So is an email whose line LOT12345 is quoted as
  LOT99999, once the stamps LOT are switched on. The chronology then has neither number.
- **Words can be lost without warning.** "They failed testing." is nowhere if only an email's HTML
  version has it. Nor is a link's address, and a price that a style strikes out reads as if it stood.
- **An attached email isn't opened.** Its words aren't in the chronology, and if another email quotes
  it, the letter requests it. A German quotation isn't seen, and counts as the replier's own words.
- **Dates with the day first are misread.** 04/03/2025 is April 3, even beside 13/03/2025, so the
  chronology has them in the wrong order, and doesn't show how they were written.
- **The request can have false items that can't be struck.** An itinerary becomes "The email from
  Seattle to Boston", and the writer's words under it go to Seattle's row of the chronology. An email
  from Robert Kim that's quoted as from Bob Kim is requested, and has two rows.
- **"Altered in" can be wrong, and the chronology shows no doubt.** It's put on Ann's 9:07 email when
  a reply quotes her withheld 10:07 one with the same long notice, and on her 9:08 email when a
  faithful quotation of 9:07 says 9:08. A message and the email that it "may be" get no note.
- **A skipped email's Cc is in no listed email,** if its only quotation is in Gmail's style.
- **The formula guard changes a row's words:** "Thanks,-Ann" becomes "Thanks,'-Ann".

README.md doesn't name these, but an owner could have wanted them.

- **Two emails can share a label.** With two files named "RE Bolts.eml", the download says to skip
  RE Bolts.eml since "All of it is in RE Bolts.eml". And if the last pasted email, DOC-002, is removed,
  the next one becomes DOC-002, so an earlier download then cites the wrong email.
- **One email can have two rows,** if two custodians' copies are printed in different time zones, or
  both give a date alone.
- **A missing message can lack recipients that the pile shows.** If its first quotation gives only To,
  and a second adds Cc and Bcc, those are in neither its header nor its row of the chronology.

## January 8, 2027, a second look, at 9eb4c49

The code hasn't changed since the review above, so its seven bugs stand, and the numbers here go on
from them. I used the release build in Chromium, with some 80 small piles, opened as files. They had
mail programs' ways of introducing a quotation, answers written under one, wrapped and double-spaced
headers, odd names and subjects, and emails with no date.

These gave no bug: eleven charsets, attachments and pictures in nested MIME parts, the changed words
of a quotation, a double click on "Mark as read", ticks across a reload, removing from a filtered
table, Back, a damaged address in the browser's bar, and the reading list at a phone's width.

To try the proved rules in the browser, I drew 60 piles in four quoting styles, with emails withheld
and altered, and a typed phrase in half of them. Each had the right rows, Altered marks, missing
originals and dimmed text, and every message's words were on the reading list. Nothing panicked.
1,000 form letters with their replies, 2,000 emails that share four files' names, and a thread 100
deep with 150 recipients each took under 10 seconds to add. I didn't try other browsers.

### Bugs, worst first

Ann, Bo, Cy, **A** and **B** are as above.

8. **An email is put down to the wrong address if its sender's name has one in it.**
   - Input: an .eml with `From: "Ann Lee <alee@acme.example>" <pay@evil.example>` that says "Wire it
     to account 99." That's a usual way to pose as someone.
   - Right: it's from pay@evil.example. What's in quotes is only a name (RFC 5322).
   - Seen: the message's header and the chronology give `Ann Lee <alee@acme.example>`, and a search
     for "evil" finds nothing. If a reply quotes it as from Ann's true address, it's skipped, against
     rule 7. If one quotes it as from `Ann Lee <pay@evil.example>`, it's requested as missing. A
     recipient, `"Bo Kim <bkim@acme.example>" <bo@home.example>`, loses his true address too.

9. **"On … wrote:" isn't recognized for some names, so an altered email is skipped.**
   - Input: A is from `Law Office of Ann Lee and Partners <ann@law.example>`. B has the line
     `On Mon, Mar 3, 2025 at 9:07 AM Law Office of Ann Lee and Partners <ann@law.example> wrote:`,
     and then `> Ship them.` A reply from Cy quotes A faithfully. It's the same for
     `Lee, Ann M CIV USARMY DEVCOM AC (USA) <…>`, and for `Maria de Luca` with no address.
   - Right: A is marked Altered and is never skipped (SPEC.md), as it is for `Maria De Luca`.
   - Seen: "0 altered", and A is skipped. The letter asks for "The email from Unknown sender, date
     unknown", and the "On … wrote:" line is in Bo's Text. With no ">" marks the quotation isn't
     seen at all, and its words count as Bo's.

10. **The spacing of a subject makes it another subject, and an altered email is skipped.**
    - Input: A's subject is `Bolts.  Urgent`, with two spaces, and B's is that with RE:. B quotes it
      with one space, as any quotation in HTML is read, and as saying "Ship them." A reply from Cy
      quotes A faithfully, in Gmail's style.
    - Right: three messages, with A marked Altered and listed, as when every subject has one space.
    - Seen: "1 missing, 0 altered", A is skipped, and the letter requests it.
    - It's also enough that an .eml's long subject is folded onto a line that begins with a tab. A
      faithful quotation then gets "Any separate message" in the letter. With the two spaces, a
      faithful one that's an hour off is a missing message, with no link to A.

11. **Lines straight under a header are lost, from the reading list too.**
    - Input: A as a .txt whose last field is `To: Bo Kim <bkim@acme.example>`. Straight under that is
      an indented "Do not ship lot 7.", and then "Hold the bolts." B quotes only "Hold the bolts."
    - Right: README says that text can begin straight under a header. So A is Altered and is read.
    - Seen: A is skipped, "All of it is in b.txt". "Do not ship lot 7." is in no listed email, nor in
      the chronology. If the indented line is `Cy Fox <cfox@acme.example>`, Cy vanishes likewise.
    - Also, under A's Sent, To and Subject lines, begin the text at once with "Date: March 5", and
      have B quote it so with "Date: March 19". That's "0 altered", and A is skipped. Neither date is
      in the chronology, and B shows its own only in the folded plain text.

12. **An email with no date hides a withheld one that the pile shows.**
    - Input: Ann's "Approved.", subject "Bolts", is handed over with no Sent line. One reply quotes an
      "Approved." of hers on that subject from March 3 at 9:07 AM, and another from April 14 at
      8:15 AM. It's the same if the email says `March 3, 2025`, and they say 9:07 AM and 12:15 PM.
    - Right: the email is at most one of the two, so the other is requested. The two times show that
      there were two, and without the email, both are requested.
    - Seen: "0 missing", no request at all, and one row for Ann, "date unknown".

13. **In Apple Mail's style, an answer that's written under its quotation loses its writer.**
    - Input: A, and Cy's reply to Bo's withheld email, which ends with these lines:

          > On Mar 3, 2025, at 11:00 AM, Bo Kim <bkim@acme.example> wrote:
          >
          >> On Mar 3, 2025, at 9:07 AM, Ann Lee <alee@acme.example> wrote:
          >>
          >> Hold the bolts.
          >
          > Shipping now.

    - Right: one missing message, Bo's "Shipping now." With his email in the pile, none is altered.
      It's read rightly when Cy quotes it in Outlook's style or Gmail's.
    - Seen: "2 missing". Bo's row is empty, and "Shipping now." is from "Unknown sender, date
      unknown", which the letter requests. With his email in the pile, it's "Altered in c.txt".

14. **A header that ends early puts its fields in the text, and makes a false Altered mark.**
    - Input: A is also to Cy and `Diane Ray <dray@acme.example>`. Bo forwards it in Gmail's style,
      where To is the last field, and that line wraps after "Diane".
    - Right: A is skipped, unaltered, with nobody left out.
    - Seen: "Altered in b.txt", and "leaves out Diane Ray". With A withheld, its Text begins
      "Ray <dray@acme.example>", and anyone after her is missing from its To and from the request.
    - A is also marked Altered by a faithful quotation if it has a blank line after each field, as
      from a PDF, with `Attachments: test.pdf` under Subject. Its Files are then empty. With
      `Priority: High` above its To line, its To, Cc, Subject and Files are all empty.

Bug 5 has one more form: HTML's `<dl><dt>Lots</dt><dd>7</dd><dd>12</dd></dl>` reads "Lots712", and
the words of two `<section>` or `<center>` blocks run together too.

### For the owner to decide

README.md names these gaps, and the review above doesn't list them. I saw each.

- **A withheld email can pass for one that was handed over.** In a .txt file, Bo's signature ends
  with a line of `=`, above his quotation of A. A becomes the email "b.txt #2", with no Reconstructed
  label, and isn't listed as missing. Only a paste has a preview that would show this.
- **The chronology can lack a missing message's worst sentence.** If its most direct quotation is
  trimmed, the row has the trimmed text, and "Altered in" names the email with the full one.
- **Withheld form letters pass for one altered message.** Ann's "Dear Bo, …" and "Dear Cy, …" of one
  minute get one row, with "Altered in". The letter does ask for any separate message to Cy.
- **A quotation can add a recipient, and the original is skipped.** B quotes A with a false
  `Cc: Lou Law`. She reads only B's version, with "words that the list would lack: lou, law".

README.md doesn't name these, but an owner could have wanted them.

- **A signature under a Gmail forward counts as the forwarded message's words,** even after a "-- "
  line, and marks that message Altered.
- **Message ids give no warning.** Two .eml files with one Message-ID say "Hold the bolts." and "Ship
  the bolts.": that's "0 altered", and the first can be skipped. And if a reply quotes A, but its
  In-Reply-To names a later email that's absent, nothing is requested.
- **Two emails that are forwarded in one become a chain.** The page says that Ann's of 9:07 "Forwards"
  Cy's unrelated one of 10:00.
- **The search doesn't find an attachment's name,** and says "No message has those words."
- **A reply to a withheld email with 3,000 recipients freezes the page** for over 20 seconds each time
  that its conversation is shown. With 500 it takes a second.
