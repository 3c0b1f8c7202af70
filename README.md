# The Missing Message

This page is for a paralegal who has been handed a pile of emails in a lawsuit, most of which quote
each other. It rebuilds the conversations, and finds the messages that were quoted but never handed
over, or were quoted with different words. It then gives her a shorter list of emails to read, and a
request for the missing ones. There is no server, so the emails stay in her browser.

## Try it

The page is written in Stet, whose web pages are experimental and have been tried mostly in
Chromium. With Stet and Node 22.15 or later installed, run `stet run --watch` in this folder, and
open http://127.0.0.1:8080.

Choose **Add emails**, paste these three, and choose **Add to my pile**.

```
From: Ann Lee <alee@acme.example>
Sent: March 3, 2025 9:07 AM
To: Bo Kim
Subject: Bolts

Hold the bolts.
=====
From: Bo Kim <bkim@acme.example>
Sent: March 3, 2025 11:00 AM
To: Cy Fox
Subject: FW: Bolts

Shipping now.

On March 3, 2025 at 9:07 AM, Ann Lee wrote:
> Ship the bolts.
=====
From: Bo Kim <bkim@acme.example>
Sent: March 3, 2025 12:15 PM
To: Cy Fox
Subject: RE: Bolts

Too late.

On March 3, 2025 at 11:30 AM, Cy Fox wrote:
> They failed the test.
>
> On March 3, 2025 at 11:00 AM, Bo Kim wrote:
>> Shipping now.
>>
>> On March 3, 2025 at 9:07 AM, Ann Lee wrote:
>>> Ship the bolts.
```

The page labels them DOC-001 to DOC-003, and says "3 emails hold 4 messages: 1 missing, 1 altered."
Cy's message is missing, and Bo has changed Ann's "Hold" to "Ship".

**Reading list** has two of the three emails, with these reasons:

| Email | Why it has to be read |
|-|-|
| DOC-001 | Its words were changed in a later quotation. Its text is nowhere else on the list. |
| DOC-003 | Its text is nowhere else on the list. Quotes a missing message from Cy Fox. Quotes Ann Lee with different words. |

You can tick them off as you read, or download the list. **All emails** accounts for the one that's
skipped, DOC-002, with "All of it is in DOC-003".

**Missing originals** shows Cy's "They failed the test.", labeled Reconstructed. Beside it is a
draft request to the other side, which has one item:

> 1. The email from Cy Fox, Mar 3, 2025 at 11:30 AM. Reconstructed from DOC-003.

**Conversations** maps each thread, and marks who joined or was left off. Choose a message there to
see any words that a quotation changed, and to follow its replies, forwards and shared attachments.
**Download the chronology** saves a spreadsheet of who said what, and when. **Boilerplate** has
switches that set aside links, picture marks, stamps, banners and footers.

You can also drop .eml, .mbox or .txt files on the dialog, or open the invented case for a larger
example.

## What's proved, and what's only tested

Once the page has read the emails, and has decided which of them and their quotations are the same
message, these things are proved for any pile:

- Every distinct passage and attachment is in an email on the reading list.
- An email is never skipped if a quotation of it has different words, apart from any boilerplate
  that you've set aside.
- A message counts as reconstructed just when no email is its original, and its sources are exactly
  the quotations of it.
- No email on the list is spare, and every message has exactly one row in the chronology.

Three steps around those proofs are only tested:

- **Reading** turns a file or HTML into text, finds where each email and quotation begins, and reads
  the names, dates, subjects and files in a header. No proof protects words or recipients that are
  lost there, and a quotation that isn't noticed gives no missing message and no Altered mark.
- **Matching** decides which emails and quotations are the same message, and which names are the
  same person. Two messages can be taken for one, or one for two.
- **Showing** gives each message its sender, time, subject and recipients, draws the screens and
  their labels, words the reasons and the request, and writes the downloads.

So the page can miss a withheld message, or skip an altered email. [Limits](#limits) begins with
the known ways, and [The checks in full](#the-checks-in-full) has all that's proved and tested.

## The rules

A *passage* is all that one person wrote in one message. Two are the same only if they belong to the
same message and differ in nothing but spacing and any boilerplate that's set aside, so a trimmed
quotation counts as altered.

### Matching quotations to messages

A quotation matches a message with the same sender and minute, unless both the subject and the words
differ. If the words are alike, its time may be absent, or off by a minute or a time zone.

If several messages match, the *better match* gets it. The time decides, then the subject, the
recipients, the words, and last the subject of the reply. Recipients in another order count as the
same only if the words are the same too. The reply's subject never takes a quotation from an email
whose sender, minute, subject, recipients and words it has. A missing message is compared by its
quotation with the fullest header.

No message quotes itself. So when one quotation quotes another, at any depth, and both could match
one message, the better match gets it, whether that message was handed over or reconstructed. On a
tie the outer one gets it. The other is then matched like any other quotation, and is a missing
message if nothing else fits.

A quotation that *repeats* a missing message, with its header and words, is one of its sources,
whichever email comes first. It isn't counted as an altered quotation of another message, unless it
quotes that missing message or is quoted by it. The header may lack fields, as Gmail's does, or be a
time zone off. If an email that was handed over matches as well, the quotation stays with that.

A quotation that would pass for an alteration of an email is a missing message too, if another email
has its header and words above or under that email's own words. So two follow-ups that quote one
withheld email don't alter each other.

### Where the pile leaves doubt

A reconstructed message *may be* an email that was handed over when the sender is the same, the
subjects don't disagree, and the times are off by no more than a minute or a time zone. If its
quotations give different senders, subjects or times, any will do, but one has to give a sender and
one a time of day. It can't be the email if either one quotes the other, at any depth, even by way
of another email. The pile can't settle whether it's a misquotation or a second message, so both
stand. The email goes on the reading list, with a reason that names the quoting emails, and choosing
either message shows a link to the other. The reconstructed message says that its original "may not
have been handed over". It keeps its label and is still requested, and neither counts as altered on
that account.

A quotation may be of a *separate message* if its subject disagrees with that of the message that it
was matched to, or if both give recipients and have none in common, counting blind copies. The match
stands and the counts don't change, but the request asks for any separate message. The item gives
the quotation's sender, time, subject and recipients, and names the emails that quote it so.
Quotations share an item if one of them gives all that the others do. That goes for reconstructed
messages too. If a short or altered quotation matches a time zone off, the request also asks for any
separate message of that time.

### What a header puts on the reading list

An email's own header puts it on the list only for its subject, files, blind copies, a remark or a
recipient whom a quotation leaves out. Its sender and date don't, nor does its Bates, Custodian,
Reply-To, Message-ID, In-Reply-To or References field, nor a usual Importance or Sensitivity such as
"High".

A quotation *leaves someone out* if it gives any To or Cc recipients, and they lack someone in the
To or Cc of the email that it was matched to. That email goes on the reading list, with a reason
that names the people and the quoting emails, and it doesn't count as altered on that account. A
move between To and Cc leaves nobody out, but a move to Bcc does. One bare name doesn't stand for
two namesakes. A quotation that gives no recipients, as Gmail's don't, leaves nobody out.

Text that only looks like a header is taken for one, so a header's words count too. A *remark* is a
field that the page makes no sense of, such as `Importance: shred the test report`, and is compared
word for word. Any other word in a quotation's header is *new* unless the original's own header has
it, in any order, or it's a single letter, begins with a digit or is one that mail programs write by
themselves, such as "Sent" or "Monday". So a quotation that alone gives an address, a path, a note
or a recipient has new words, even where it's the same person. The open email shows any such field
that its sender, recipients, subject and files leave out.

### Where an email begins

A header in the middle of a paste or a .txt file is taken for a quotation's, unless it follows a
line of `=====`, or has a Bates number and follows a blank line. The dialog previews how a paste was
divided. An .eml file is never divided.

A `Bates:` line in a header gives an email its label. Page stamps, and a line with just "Message",
may stand above a header at the start of a paste or a .txt file, or after `=====`, whatever the
switches say. They're part of the header, and don't put the email on the list. The first stamp's
number is its label, unless it has a Bates line. A stamp anywhere else begins no email, and an .eml
or .mbox file can't have stamps above its header.

### Where a header ends

An email's text can begin straight under its header. These rules hold in a paste, a .txt file and a
quotation:

- In the middle of a header, an indented line is more of the field above it. Under a Subject line
  that ends the header, it's text.
- Under the last field, an indented line that follows an address is more recipients if it has an
  address too, and otherwise is text. Under Reply-To or a message's id, it's text unless it begins
  with "<". Under a list that ends with a comma or a semicolon, a line is text only if it ends as a
  sentence does, so "Hold the bolts." is text and "Hold the bolts" is a name.
- A line that isn't indented has more recipients only if it follows a separator, if it finishes a
  name that was wrapped, or if it has an address and another field follows.
- A line that was wrapped at 68 to 80 characters is joined up again if another field follows. In a
  quotation, a last field that's its subject or files is joined with one more line if a blank one
  follows, and it doesn't end as a sentence or a greeting does.
- A Date line at the end of a header that already has its time is text, even if a mail program wrote
  it. So is a Sent line there that has no readable time, if the header has a Date.

An email is *raw* if it has a Received, MIME-Version or Content-Type field, or a Message-ID, even in
a paste. These rules are added for it:

- A field that the page doesn't know is left out. But if a Message-ID is all that makes it raw, a
  line such as "Note: ..." at the end of its header is kept as text, unless it begins with "X-".
- An indented line under Subject is the rest of it. In an .eml or .mbox file whose header ends at a
  blank line, every indented line is part of its field.
- With no blank line under its header, it's refused as damaged if reading it would cost it a field
  or a part, as when a Content-Type line comes further down.

### People

Everyone with an address in To, Cc or Bcc is a recipient, whether commas, semicolons, line breaks or
a mix of them come between. Where a list has a semicolon, a comma divides people only after an
address or a group's title, so "Kim, Bo; Fox, Cy" is two people. A line break divides them only
after an address, so a bare name runs on into the name under it. Whatever stands before a colon is
a group's title and no part of a name, unless a digit or a slash follows, so
"undisclosed-recipients:;" is nobody.

An address stands alone, last, or in angle or square brackets. A path that begins `/O=` or `/o=`
isn't one, and an address inside a quoted name doesn't hide the one that follows it. A note in
brackets after an address is left out, and so are any last words after one in a list of one line.

Two people who both have addresses are the same just when those are. Otherwise the names decide, in
any case or order, and a middle initial or a note in round brackets makes no difference if only one
of the two has one. Two different initials or notes mean two people. That goes for senders,
recipients and blind copies. An email's own header shows its names as they're written.

In an email's header or a quotation's, "X on behalf of Y", in any case, is Y's message. It's matched
and requested as Y's, and X's address is never taken for Y's. A line's only address, at its end, is
X's when the phrase is in quotes or round brackets, or when it has a word of X's name and none of
Y's. If a From line has several authors, the message is the first one's, so of two addresses in
angle brackets, outside quotes, the first is the sender's. The message shows its whole From line,
both downloads have it, and a search finds any of its names. A raw email's Sender field is left out.

### Subjects and times

Subjects are shown as they're written. They're compared with any run of spaces, tabs or line breaks
as one space, and without any RE:, FW:, `[EXTERNAL]` or `[EXT]` at their start, in any case or
order. Other tags, and whatever follows them, stay part of the subject. Two emails are copies of one
message only if their whole subjects are equal, so there a tag tells them apart, as RE: does.

Times are shown as they're written, and 3/4/25 is March 4. A time that can't be read, such as
04.03.2025 14:05, is the same as one that's written alike, and counts as absent beside one that can
be read. A *time zone* is any whole number of half hours up to 18 hours, give or take a minute,
unless both zones are given. A zone such as "GMT+1" or "Eastern Standard Time" counts as not given.

### "wrote:" lines and ">" marks

After "On" and a readable date and time, whatever stands before "wrote:" is the sender if it ends
with an address, or if the next line that isn't blank is marked as quoted. A line that has marks
itself needs more of them under it, unless it's the first with those marks and doesn't come straight
after another "wrote:". Such a line may be wrapped, but isn't joined across a blank line, a field,
another "On" with a date, a colon, or the end of a sentence. An initial or a common abbreviation
such as "Inc." ends none.

Any other line that ends "wrote:" has to name someone in six words or fewer, which begin with
capitals unless there's an address. With a date and an address, it may be wrapped once, and again
before "wrote:". With no time of day, it needs a marked quotation under it.

A ">" before a digit, "=" or "$" is a quotation mark just when the line directly above has a mark in
that position. Positions are counted in marks, so ">>" and "> >" are alike.

### HTML and charsets

An email that comes as both plain text and HTML is read as plain text, unless that's blank. If the
plain version lacks more than half of the HTML version's distinct words, in any case, both are kept,
the plain one first, with ">" marks on its quotations to show where they end. Together the two are
its text, so a quotation of just one counts as altered.

Wherever HTML is read, words inside s, strike or del tags are shown as "[struck: $40]", which counts
as part of the text. Each paragraph has its own brackets, and a tag that's never closed strikes all
the rest. What follows a style, a script or a title that's never closed is kept as it's written,
tags and all.

In text that claims to be UTF-8, each invalid byte is read as its Windows-1252 character. That goes
for fields and files' names too. A byte that's invalid in any other charset becomes U+FFFD.

### Boilerplate

There's a switch for each of these that the pile has, with an example and the number of emails that
have it:

- *Repeated links:* `<mailto:X>`, `<http://X>`, `<https://X>` or `<X>` after the address X, with
  only spacing between. X has an @ or a dot, is whole and is spelled exactly alike. Any other link
  still counts, even one that adds a slash or follows the first.
- *Picture marks:* `[cid:…]`, with no spacing in it.
- *Curly quotes* and apostrophes (‘ ’ “ ”), which then equal straight ones.
- *Page stamps,* with a switch for each prefix. A stamp is a line with only a number such as
  ACME000123 or ACME-000123 (capitals, then five or more digits), perhaps with CONFIDENTIAL before
  or after it.
- *Suggested phrases:* each paragraph of eight or more words that fills whole lines in three or more
  messages while all switches are off. The commonest come first, by the number of emails where each
  would be set aside with the other switches as they are.
- *Phrases that you type* or paste. Each starts on, and can be removed. A blank one is refused.

A phrase is set aside only where it fills whole lines of a passage, word for word and with the same
case and punctuation, apart from spacing, line breaks and whatever the first four kinds set aside.
Where phrases overlap, all are set aside. Headers, subjects and attachments are never touched.

Passages are then compared without that text: in matching quotations, in finding copies, for the
Altered mark and its changed words, and for the reading list. A message with nothing but boilerplate
is still a message, and is reconstructed and requested as usual. Nothing is hidden:

- Set-aside text still shows in place, dimmed, and a search finds whatever it found before. A card
  on the map begins at the first words that aren't set aside, or at the start if there are none.
  Choosing it shows the whole text.
- Each phrase that's set aside stays in at least one listed email, and an email that's listed just
  for that says so. Links, marks and stamps needn't be on the list.
- A skipped email's reason ends "apart from boilerplate" if a switch touches it, or an email that
  stands in for it.
- The reading list says when switches are on, and links to them. Its download then names what was
  set aside in each email.

The switches start off, are saved with the pile, and apply to emails that are added later. One
that's on stays on the screen even if no email has it now. The invented case has its own. The
answers depend only on which are on, and switching keeps your ticks.

### The chronology

chronology.csv has one row for each message in the pile, whatever is typed in the search box. That
includes the messages of skipped emails, and the reconstructed ones.

Rows go by the time as the page shows it, earliest first, with no allowance for time zones. **So a
reply from another time zone can come before what it answers.** A date alone comes first in its day,
even before 12:00 AM, and messages with no readable date come last. Ties go alphabetically by
Source.

- **Sent, From, To, Cc, Bcc** and **Subject** are the message's, as they show when it's chosen, so
  From and Bcc draw on every copy. Times and people are written as in the reading list's download.
- **Text** is its own words as they're compared: on one line, without what it quotes or what's set
  aside, and with straight quotes if that switch is on.
- **Files** has the names of its attachments, including any that only a quotation of it names.
- **Source** is the email's label, or each copy's. For a reconstructed message it's "Reconstructed
  from" and the labels of the emails that quote it.
- **Notes** has "Altered in" and the labels of the emails that quote it with different words, if any
  do. Then it has "Boilerplate set aside", if a switch touches the text that the row was taken from.

Several things in one cell are separated by "; ". Labels are in alphabetical order, letter by letter
whatever their case, with an accented letter after its plain one. So DOC-10 comes before DOC-9, and
a tied reconstructed message goes by the R of its Source.

## Limits

### A withheld message can be hidden, or an altered email skipped

These are the worst, since the page seldom gives any sign of them.

**A quotation isn't seen.** Its words then count as the replier's own.

- The page knows only the English quoting styles of Outlook, Gmail and Apple Mail.
- It doesn't see a quotation inside an HTML email's `<pre>`, whose lines it runs together.

**A quotation is taken for an email.** In a paste or a .txt file, a line of `=` that ends a
signature makes the quotation under it an email, which is neither labeled Reconstructed nor
requested. Only a paste has a preview that would show this.

**Two messages are taken for one.**

- Seconds are ignored, so two emails of one minute with the same people, subject and words are taken
  for copies. One is skipped, even if each has a file of its own that's known only by one name.
- An email with no date, or a date alone, takes every quotation that fits it, even two whose times
  show that there were two messages. Neither is requested.
- A withheld email passes for one that was handed over if it's a time zone away and says the same in
  twelve words or more, counting a signature. It isn't requested.
- It passes for an alteration if the two are only alike, as a long legal notice makes them. Say that
  Ann wrote at 9:07 and 10:07, and a reply quotes just the second, which was withheld. The first is
  marked Altered, and the request asks for any separate message of 10:07. It takes an email with one
  above the other to show that there were two, and a chain by way of another email doesn't.
- Two withheld emails that are alike, such as form letters of one minute, can pass for one missing
  message whose quotations disagree.
- Two messages with nothing but boilerplate are alike, as two empty ones are. So if one sender's are
  a minute or a time zone apart on one subject, a quotation of one can pass for the other. For a
  time zone, the request asks for any separate message.
- Two people with one name and nothing to tell them apart are taken for one.
- Two emails that differ only in bytes that are invalid in a charset other than UTF-8 are taken for
  copies.

**An alteration isn't tied to its email,** which is skipped if another reply quotes it faithfully.

- A quotation whose sender or date was falsified is listed as a missing message, with no link to the
  email. So is "Approved." for "Not approved." under a date alone or a false time.
- Short messages that a footer made alike no longer are once it's set aside, so a misquotation with
  no exact time can become a missing message.
- Any line of a stamp's shape is a stamp, even a lot number. Once its prefix is switched on, a
  change from LOT12345 to LOT99999 isn't seen, so look at the example first.
- A quotation that adds a recipient doesn't put the original on the list. Only the quoting email is
  read, for its new words.
- Message ids give no warning. Two emails with one Message-ID and different words don't count as
  altered, and nothing is requested for an In-Reply-To that names an absent email, if the reply
  quotes another.

### Words can be lost or changed

- Words that only an email's HTML version has are lost, unless the plain one lacks more than half.
- In HTML, a link's address and a picture's description are left out. Words that a style strikes out
  read as ordinary ones, and so do any in an email that's read as plain text.
- Decoding can change numbers and words. `10<sup>6</sup>` reads "106", a numbered list loses its
  numbers, the words of `<dl>`, `<section>` and `<center>` blocks run together, and a word that
  `format=flowed; delsp=yes` broke stays in two. So a faithful quotation can count as altered, and
  a changed one as faithful.
- Attachments, including attached emails, are fingerprinted but not kept or opened.
- A skipped email's recipients may be in no listed email, if it's quoted only in Gmail's style.

### Headers and people can be misread

- A first line of text that begins with a field's name, such as "References:", is taken for that
  field.
- A second Date line in the middle of a header is left out.
- An indented sentence under a header is taken for recipients if it has an address in it, and so is
  any indented line under a recipient who has no address. Its words are then in the To, Cc or Bcc.
  If some aren't, the field counts as a remark, unless the email is raw.
- A header that isn't raw ends early at a field that the page doesn't know, such as `Priority:
  High`, or at a page stamp, whatever the switches say. One with a blank line after each field ends
  at its Subject. The remaining fields become text, which can make a false Altered mark.
- One person with a comma in her name, such as `De Luca, Maria` or `Bo Kim, Esq.`, can become two if
  the name isn't in quotes and the list has no semicolon. She may then be said to be left out, and a
  separate message be requested.
- Dates with the day first are misread: 04/03/2025 is April 3, even beside 13/03/2025.

### The request, the marks and the map can be wrong

The page has no way to strike an item from the request.

- An email is requested though it was handed over, if a quotation gives its sender by a nickname, a
  first initial, a whole middle name or an address in round brackets, or names only the person who
  sent it on her behalf. So is one that was handed over only as an attachment.
- A pasted email with its own Bates line is taken for a quotation, and is requested, if a line of
  dashes or no blank line comes between it and the email above.
- An itinerary with From, To and Date lines, a line that begins "> 5 ppm" or an indented block in
  HTML is listed as a missing message. So is a marked line under the writer's own "On March 3, 2025
  at 9:07 AM the inspector wrote:", as a message from "the inspector".
- In a quotation in Apple Mail's style, an answer that's written under what it quotes loses its
  writer, and is requested as from "Unknown sender". The writer's email can be marked Altered.
- A signature under a Gmail forward counts as the forwarded message's words, even after a "-- "
  line, and marks that message Altered.
- If Ann wrote at 9:07 and 9:08, and a faithful quotation of the first says 9:08, the second is
  marked Altered. Her emails at 9:07 and 10:37 on one subject may both be read for one quotation.
- If a quotation wraps a phrase or a stamp onto a line with other words, it's set aside in the
  original alone, and the message counts as altered. If a quotation changes one word of a phrase,
  the whole phrase shows as added.
- Two emails that are forwarded in one become a chain, in which the first "Forwards" the second.
- A missing message takes its recipients from just one quotation, so it lacks any Cc or Bcc that
  only another adds.

### The screens and the downloads

- Two emails can share a label, if their files have one name. And if the last pasted email is
  removed, the next one takes its label, so an earlier download then cites the wrong email.
- The search doesn't find an attachment's name.
- An email's plain text is shown as it's written, so there a missing message has no label and
  set-aside text isn't dimmed. The labeled passage is always in the same sheet. Set-aside text is
  left out where changed words are shown.
- A row of the chronology is taken from just one of a message's copies, or from the most direct and
  earliest quotation of a missing one, even if that's trimmed. So a banner that only another has
  adds no note. Where a missing message's quotations disagree, "Altered in" names those that differ
  from the row, though only the original can show which is right.
- One email has two rows if its copies were printed in different time zones, or both give a date
  alone. A reconstructed message and an email that it may be each have a row, with no note about the
  other.
- In both downloads, a cell that a spreadsheet could run or convert, such as `=1+1`, `- Hold.` or
  `007`, gets an apostrophe in front. So can =, @, + or - straight after a comma or a semicolon. No
  text is cut short, though a cell in Excel holds only 32,767 characters.

### Speed and storage

- A switch takes about as long as opening the pile, some 3 seconds for 3,000 emails. So does the
  first visit to the Boilerplate screen, which matches the pile with every switch off.
- A quotation with no date is compared with every message, each time that the page opens. Where half
  the emails have one, 1,000 emails take about 2 seconds, and 3,000 take 8.
- A reply to a withheld email with 3,000 recipients freezes the page for over 20 seconds each time
  that its conversation is shown. With 500 it takes a second.
- The browser keeps one pile, unencrypted, until its emails are removed under **All emails**. The
  switches and typed phrases are kept even once the pile is empty, so remove any phrase that's
  confidential first.
- An email is decoded once, as it's added. To have it read by a newer version's rules for charsets,
  HTML, stamps or the end of a raw header, remove it and add it again.

## The checks in full

### What's proved

These hold for any pile, whichever switches are on, and are about the emails as the page has read
and matched them. A passage's words are those that aren't set aside.

1. **Splitting an email into passages loses nothing.** Each line of its plain text is whole in the
   text or the header of just one passage, in order, apart from spacing and `>` marks. No email,
   file or passage is dropped or changed after that. Dividing a paste into emails leaves out only
   blank lines and lines of `=`.
2. **Every distinct passage and attachment is in an email on the reading list.** The words that are
   compared are those that you see, apart from spacing. A file that's known only by name is on the
   list with its own message, so it's taken for another of that name only if their emails were taken
   for copies.
3. **So is every remark and new header word, every subject, and every file that a quotation names.**
   Subjects go without their RE: or FW:, and two that differ only in spacing are one.
4. **An email is never skipped if a quotation that was matched to it has different words.** Those
   emails, and no others, count as altered. Each changed wording is kept with all the quotations
   that have it, and is on the reading list too.
5. **A message counts as reconstructed just when no email was matched to it as its original.** It's
   then on the list of missing originals. Its sources are exactly the quotations that were matched
   to it, there's at least one, and its text is that of one of them. Any other message has the text
   of an original.
6. **An email is never skipped if a reconstructed message may be it.** Whether their senders,
   subjects and times agree is only tested.
7. **No quotation is taken for the email of a sender with a different address,** whichever copy of
   that email gives the address.
8. **No email on the list is spare.** Each is there by rule 4, 6 or 10, or has something that the
   others lack: a passage, a file, a subject, a remark, a new header word, a set-aside phrase or one
   spelling of a blind recipient. The list isn't always the shortest possible.
9. **An email is marked Skip just when it's off the list.** The emails that stand in for it are on
   the list, and have all that rules 2, 3 and 13 ask for. It's flagged "apart from boilerplate" just
   when a switch touches it or one of them.
10. **An email is never skipped if a quotation that was matched to it gives To or Cc recipients, and
    lacks one of the email's.** Telling namesakes apart is only tested, and so is that nobody is
    wrongly said to be left out.
11. **A quotation whose subject disagrees with its message's always has an item** under "Also worth
    asking for". Whether two subjects disagree is only tested, and so are asking just once and the
    items for other recipients.
12. **Only a switch that's on sets anything aside,** and a stamp or a phrase only in whole lines.
    All the rest of a passage is compared, with straight quotes if that switch touches it. With
    every switch off, that's the whole text. That a switch sets aside just what it names is only
    tested.
13. **Every phrase that's set aside anywhere is in an email on the reading list,** set aside there
    too.
14. **Every message has exactly one row in the chronology, with its own words.** Those are the words
    of its original, apart from spacing. If it has none, they're those of one quotation, and its
    Source begins "Reconstructed from". Its Notes begin "Altered in" just when a passage that was
    matched to it has other words. The rows are in order of the times that they show, with a date
    alone first in its day and no date last. The rest is only tested: that a row has the right time,
    people, subject, files and labels, the order of ties, and the note on boilerplate.

Most of the claims are on the `Case` type in site/src/case/case.stet, which the page draws its
messages and lists from.

A proof says nothing of a run that panics or never ends, and nothing here rules those out. No rule
rests on a check at run time.

### What's only tested

- Decoding .eml and .mbox files and HTML, and reading headers, dates and names. Generated tests
  follow each word of a paste, a raw email or an HTML one, wrap headers at the usual widths, and
  plant words in each part of a quoted header. Others draw invalid UTF-8, lists of people, the lines
  straight under a header, ">" marks, struck words and the words of an email's two versions. The
  proofs begin with the decoded text. So it's only tested that no line of text is lost to a header,
  that no address is lost from From, To, Cc or Bcc, and who the sender is in "on behalf of" and
  "On … wrote:" lines.
- Matching quotations to messages, and linking messages into conversations. One test invents
  conversations, withholds and alters parts of them, and checks that the truth is found again.
  Others draw quotations that compete for one message, piles of emails that all end with one notice,
  and piles whose subjects are spaced anew. So which is the better match, which missing message a
  quotation repeats, that a faithful quotation isn't requested as missing, and that a subject's
  spacing changes no count or request are only tested.
- Finding boilerplate. One test compares the phrases that are found with a slow reading of the rule.
  Another checks that a drawn pile reads as if what's set aside had never been written, in whichever
  order the switches were turned on. The suggestions, the counts, saving the switches, the search
  and the stamps above a header have examples.
- That every blind copy is on the list in some spelling, who joined, shared attachments, the reasons
  and the downloads. One test reads back the chronology of invented conversations, and compares each
  row's Text, Source and Notes with the truth.
- Where a card begins, on examples and on drawn text.
- All that the page draws, since no claim can cover a view. The views that draw a message's header
  and its text also draw its "Reconstructed" label and its sources, so a screen can't use them and
  leave those out. ui/labels.tests visits every screen, message and email of some invented piles,
  and fails if a missing message's words show anywhere without the label, or with the wrong sources.
  On the map a card has the label, and choosing it shows the sources. An email's plain text is shown
  as it's written, with no labels in it.

## The code

Run `stet prove` and `stet test` to check a change. `stet release` writes the site to site/dist.

| In site/src | What's there |
|-|-|
| mail/ | Reads email. intake divides and decodes it, header_end says where a header ends, and quotes splits the text into passages. tokens, entries and people read names, and attributions reads "wrote:" lines. |
| case/ | Works out a `Case` from the emails: which are the same message, the reading list and its reasons, the request and the downloads. |
| ui/ | Has the page's state and its views. |
| sample/ | Writes the invented case. |
| rules/ | Has tests of whole piles, in a file for each rule. A module's own tests are beside it. |
| helpers/ | Has all that tests share, such as the usual emails and the ways to make a pile of them. |

The page uses Stet's look, data_table, panes, diff_view, uploads, icons, avatar, dialog, tabs and
toasts. It leaves out these parts that might have fit:

- tree_view draws indented rows, where the map needs branches side by side with notes on the links.
- zoomable begins by showing a whole picture, which would make a long thread too small to read.
- combobox picks one option, where the search only narrows a list that's already showing.
- tooltips and shortcuts. The only hints are full addresses and labels, which a `title` gives, and
  every action is a button that the keyboard reaches.
