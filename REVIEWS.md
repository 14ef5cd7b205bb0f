# Reviews

## 2027-01-07, at dc23a32
I ran about 220 hand-written cases through the built program: promises, denials, returns, reports on several parcels, dates, repeats, odd shipments files, closing, and the edges of `--since`. I also ran 300,000 emails of random words, and single emails with 40,000 rows. Nothing panicked or was slow, and I found no fault in the state machine or in reading the options and the shipments file. No real carrier mail was at hand.

Unless a case says otherwise, it's run with `TZ=UTC` and `--now 2027-01-07T08:00` on this mailbox, with SUBJECT and BODY filled in. The subject is "Update" if none is given. A is 1Z999AA10123456784, and B is 1Z999AA10123456795. With the first email alone, A is stuck, at 9 days.

    From a@c.example Mon Dec 28 10:00:00 2026
    Date: Mon, 28 Dec 2026 10:00:00 +0000
    Subject: Update

    Tracking number: 1Z999AA10123456784
    Your parcel is in transit.

    From a@c.example Wed Jan  6 12:00:00 2027
    Date: Wed, 06 Jan 2027 12:00:00 +0000
    Subject: SUBJECT

    Tracking number: 1Z999AA10123456784
    BODY

### Bugs, worst first
In 1 to 7, nothing is listed under "Doesn't make sense" to warn the owner.

1. **An apology for a missed delivery delivers the parcel.**
   - Input: subject "Your parcel is delayed", and body "Your parcel was supposed to have been delivered yesterday." Or "was due to", "was meant to" or "ought to have been delivered on January 5."
   - Right: stuck and delayed, by rules 4, 8 and 11 in NOTES.md. That's the answer for "was supposed to be delivered" and "should have been delivered".
   - Got: Delivered, at 2027-01-05 23:59. "Your parcel has yet to have been delivered." under "Update" is Delivered too.
2. **A plain delivery to the sender or to a depot counts as one to the customer,** if any words come before "to".
   - Input: "We have delivered your parcel back to the sender.", "We delivered your parcel to the sender." or "Your parcel was delivered today to the sender." Likewise "We delivered it to our depot." or "Your parcel has been delivered on January 5 to our depot."
   - Right: Returned for the sender (rule 8), and still stuck for the depot, which by NOTES.md doesn't end a journey. "Delivered to the sender today" and "delivered to our depot today" get those answers.
   - Got: Delivered, each time. So does "Your parcel was delivered to our depot." under the subject "Your parcel has been delivered".
3. **In a report, a lost parcel is delivered by the heading above it.**
   - Input: the whole body is three lines, "Delivered:", "B" and "Lost: A". The last may also be "Awaiting scan: A" or "A lost".
   - Right: only B is delivered, and A is listed (rule 9). That's the answer if the first two lines are one, "Delivered: B".
   - Got: both are Delivered. So are both for the lines "1 of your 2 parcels was delivered.", "A" and "B", and for "Tracking numbers: A, B" under the subject "1 of 2 parcels delivered", where it can't be told which.
4. **A parcel that goes back to the depot for the night is Returned for good.**
   - Input: "Your parcel was returned today to our depot and we will try again tomorrow." or "Your parcel was returned on January 5 to the depot."
   - Right: not returned, since by NOTES.md a depot doesn't end a journey. "Returned to our depot" gets that answer.
   - Got: Returned. The real delivery, in a third email, is then flagged as "can't follow returned".
5. **A delay notice's small print takes the parcel off the stuck list.**
   - Input: subject "Your parcel is delayed", with each body below.
   - Right: stuck and delayed, by rule 11 and the ticket's "Must hold". README.md's list of gaps has none of these.
   - Got: On the way, at 0 days, as:
     - returning, for "Sorry for the wait. You can ask for Return to Sender in your account." The real delivery is then flagged, and the parcel never reaches Delivered.
     - delivery failed, for "Sorry for the wait. Undeliverable items are held for 14 days."
     - out for delivery, for "We are working to have it out for delivery as quickly as possible."
6. **An old scan dated like 12/28 is recorded as this morning's.**
   - Input: subject "Your parcel is delayed", and body "Last scan: departed Leeds 12/28 at 10:00." Or "9 days ago at 10:00".
   - Right: stuck (rules 5 and 11). NOTES.md says that such a date isn't read, but the email gives no scan on January 6.
   - Got: On the way, "last moved 2027-01-06 10:00 (0 days)".
7. **A delay notice that repeats old news restarts the wait.** Both cases break rule 11, though each follows a smaller rule in NOTES.md.
   - Input: in place of the mailbox above, two emails that say "Ready for pickup", sent on December 28 and January 4 at 10:00. A is stuck, at 9 days. Add a notice sent on January 6, with the subject "Your parcel is delayed" and the lines "2027-01-02 10:00 Delayed" and "2027-01-04 10:00 Ready for pickup".
   - Right: still stuck, as it is without that last line, since the only news is the delay.
   - Got: On the way, at 2 days.
   - Input: one email, "Your parcel departed Leeds.", sent on January 2 at 06:00. A is stuck, at 5 days. Add a notice with the same subject as before, and "Your parcel departed Leeds on January 2 and has not moved since."
   - Right: still stuck.
   - Got: On the way, at 4 days, until that night.
8. **The same history, sent twice, is recorded twice.**
   - Input: just two emails with the lines "January 5: Out for delivery" and "January 5: Delivered", sent on January 5 at 15:00 and January 6 at 12:00.
   - Right: two events and no flag (rule 2), and quiet with `--since 2027-01-06`, since an event that's told again isn't new.
   - Got: four events, a false "out for delivery at 2027-01-05 23:59 can't follow delivered", and A is listed as new.

### For the owner to decide
These follow the ticket, README.md or NOTES.md. I saw each one, and each could hurt.
- **`--since` hides an email that arrives late.** One that says delivered is dated January 5 at 20:00, and reaches the mailbox a day later. With `--since 2027-01-06T08:00` the parcel is quiet, though no earlier report could have had the delivery. The ticket says "sent before TIME", but also that nothing is hidden that "I'm first told of at or after TIME". Should the time of arrival count?
- **`--since` hides a parcel on the morning that it becomes stuck.** This is the open question in NOTES.md.
- **A closed parcel that's then picked up can stay closed.** With a label on December 18, a delay on the 19th and closing on the 20th, "Picked up" on January 6 is only flagged, as "can't follow delayed". An open parcel stays under Stuck in the same way. Should a parcel be able to go from delayed to accepted?
- **These leave a stuck parcel under On the way:**
  - a delay notice between "Ready for pickup" and its reminder, all sent in order
  - "still on its way", "lost in transit", or "Jan 5 10:00 In transit, arriving late"
  - "in transit for 9 days with no new scan", or "Last status: In transit" under the subject "Your parcel has not moved" or "Your parcel is late"
  - "delayed while in transit on January 6", or a progress bar that stops at "Out for delivery"
  - a delay notice that's the first event, with no shipments file.
- **These put a parcel under Delivered:**
  - "Over 20 million parcels delivered every day.", "Delivered with care", "Delivered to your door on Friday", or a "Delivered" that a style sheet hides
  - under a subject with another state, "20 million parcels delivered on December 24.", "Your previous order was delivered on January 2.", or "Delivered to you at 2:00 pm." in an email sent at noon
  - "We doubt that it was delivered", "Signed for by:", or "Delivery instructions: left at front door"
  - under the subject "Re: Delivered", "I'm still waiting" or "I never got it.", and under "Delivered", "It will be delivered tomorrow"
  - "Delivered to ACME Shop", "Delivered to our Leeds terminal", or "Picked up at the post office by our driver"
  - "Delivered to customers" as a heading over the next parcel.
- **These give an event the wrong time:** "Delivered to 12 August Terrace", "Departed January 2 St Louis", and a footer's "Last updated: March 3, 2026" just below the status. A Content-Length that ends where the next email does makes the two one email.

## 2027-01-07, a second look, at 635d827
The code hasn't changed, so bugs 1 to 8 stand. I ran about 350 hand-written cases on what the first review doesn't list: HTML layout, plain and HTML versions, character sets, forwards and receipts, records of several lines, how numbers are written, time zones, `--phrases`, and mailboxes that are cut short or repeated. I also timed 21 shapes of large input, of up to 3.5 MB, and each took under a second. Nothing panicked. No real carrier mail was at hand.

The mailbox, the options, A and B are as above. "Whole body" means that the second email's "Tracking number" line is replaced too. A slash between spaces is a line break, and two make a blank line. HTML has the header `Content-Type: text/html`.

### Bugs, worst first
Nothing is listed under "Doesn't make sense", except where a case says so.

9. **A refund makes a late parcel Returned for good.**
   - Input: subject "Your parcel is delayed", and body "We are sorry. Your shipping fee has been returned to your card."
   - Right: stuck and delayed (rules 5 and 11), as it is with "refunded".
   - Got: Returned. The real delivery, in a third email, is then flagged as "can't follow returned". "Your payment was returned by your bank." is Returned too. "Your refund is on its way.", under the subject "Your parcel is lost", puts A under On the way.
10. **If each record in a report has its status above its number, a parcel gets the next one's delivery.**
    - Input: the whole body is "Status: Delayed / Tracking number: A / / Status: Delivered / Tracking number: B / / All major credit cards are accepted."
    - Right: A is stuck and B is delivered, or else both are listed as unclear (rule 9). They're both listed if the last line is "Thank you."
    - Got: A is Delivered, and B is On the way, as accepted. With no last line and "Lost" for "Delayed", A is Delivered, and only B is listed, with "no known status".
11. **A parcel that's named as the one that didn't come is delivered.**
    - Input, each a whole body:
      - "All your parcels were delivered except A."
      - "Your parcel was delivered. / Tracking number: B / Still to come: A". The last label may also be "Other packages in this shipment".
      - "Your parcel B, the replacement for A, was delivered."
      - "Tracking number: B / Master tracking number: A / Status: Delivered"
    - Right: A is still stuck, since no email says that it arrived (rules 2 and 5).
    - Got: A is Delivered each time. In the last two, B isn't, and is listed with "no known status".
12. **A denial or a promise that runs on into the next paragraph is a delivery.**
    - Input: HTML, with the whole body `<p>Tracking number: A</p><p>Your parcel could not be</p><h1>delivered</h1>`. Or "has not been" or "will be". In plain text, "Your parcel has not been / / delivered."
    - Right: not delivered (rule 4), as with `<br>` or a single line break in that place.
    - Got: Delivered.
13. **In a report, a date above a record goes to the parcel before it.**
    - Input: the whole body is "January 6, 2027 / B In transit / / December 28, 2026 / A In transit".
    - Right: A is stuck and B is on the way, or else the email is listed as unclear (rules 1 and 5).
    - Got: the reverse. B is Stuck, at 9 days, and A is On the way, at 0 days. With "Date: 2026-12-28 10:00 / Tracking number: A / Status: In transit / / Date: 2027-01-06 10:00 / Tracking number: B / Status: In transit", A "last moved 2027-01-06 10:00", which is B's time.
14. **An old scan with a full date is recorded as today's,** so a stuck parcel leaves the list. Unlike in bug 6, the date is in a form that the program reads.
    - Input:
      - "December 28, 2026 / 8:00 AM Picked up / 10:00 AM In transit". It's right without the middle line.
      - "Status: In transit / Last scan: Leeds, 2026-12-28 10:00". It's right without "Leeds,".
      - "Your parcel is in transit. It was last scanned on December 28 at 10:00."
      - HTML, with the table row `<td>In transit<br>Leeds</td><td>2026-12-28 10:00</td>`. It's right with a comma for the `<br>`.
      - The first email, forwarded in Outlook's way, with "Sent: Monday, December 28, 2026 10:00 AM" above its text. It's right with "Date:".
    - Right: stuck, at 9 days. Each only repeats the first email's scan (rules 1, 2 and 5).
    - Got: On the way, "last moved 2027-01-06 12:00 (0 days)".
15. **A parcel that's only in the HTML version is skipped.**
    - Input: a multipart/alternative email. Its plain part is "B is in transit. See the HTML version for the rest.", and its HTML is `<p>B is in transit.</p><p>A was delivered.</p>`.
    - Right: A is delivered, as it is with the HTML alone. By NOTES.md, the HTML is read if it has a number or a status that the plain body lacks.
    - Got: A is still stuck, and the delivery is lost (rules 2 and 6).
16. **The day that a parcel was sent is taken for the time of its event.**
    - Input: "The parcel that you sent on December 27 was delivered on January 5." Or "… on December 27 is out for delivery."
    - Right: delivered on January 5, and On the way. Those are the answers with "shipped" for "sent".
    - Got: delivered on December 27, with a false flag on the first email's scan. The second is still Stuck, as in transit.
17. **A mail server's receipt delivers the parcel.**
    - Input: subject "Delivered: Where is A?", and the whole body "Your message has been delivered to the following recipients:".
    - Right: stuck, with the email listed, as it is for "message was delivered".
    - Got: Delivered.
18. **What comes next to a number is joined to it, which makes up a parcel.** The real one stays Stuck after it has arrived (rules 2 and 5).
    - Input: HTML, with the whole body `<p>Tracking number: <span style="display:block">A</span><span style="display:block">Track</span></p><p>Delivered</p>`. Or the number "7749 1234 5678" in both emails, with a tab and "2 kg" after it in the second, whose body is "Delivered".
    - Right: one parcel, delivered. The second gets that answer if a shipments file has the number.
    - Got: a second parcel under Delivered, 1Z999AA10123456784TRACK or 7749123456782.
19. **Text that its own tag hides can deliver a parcel.**
    - Input: HTML, with the whole body `<p>Tracking number: A</p><div style="opacity:0">Delivered</div><p>Your parcel is lost</p>`. Or the style `font-size:0;max-height:0;overflow:hidden`.
    - Right: stuck, with the email listed, as with `display:none`. NOTES.md says that such text isn't read.
    - Got: Delivered.

### For the owner to decide
These follow README.md or NOTES.md, or neither settles them. I saw each one, and each could hurt.
- **These put a parcel under Delivered:**
  - "delivered to customs", "to the airline", "to USPS for final delivery" or "to the wrong address"
  - a table's heading, even over an answer of no, as in "Tracking | Delivered / A | No / B | Yes"
  - "Delivered: -", "Delivered: TBC", "0 of 1 parcels delivered", or a pasted "Delivered-To:" header
  - "wasn’t delivered" in an email that names the wrong character set.
- **"Has been returned to our warehouse" is Returned for good,** though the warehouse may be the carrier's.
- **"Departed Leeds last Wednesday at 10:00", sent on a Wednesday, is that morning's scan,** and takes a parcel off the stuck list. So does "last Thursday". Should "last" look back?
- **A day with no time gives a false flag,** as in "January 4: Picked up / January 4 20:00: Departed", since the pickup is put at 23:59.
- **"Delivered at 11:50 pm", sent at 00:05, is ignored as a forecast.** The parcel stays Stuck, and the email is listed with "no known status".
- **Two numbers in one cell of the shipments file, with a space between, become one long number.** It's listed with "no news", the row isn't called bad, and the real parcel has "no order".
- **An email that's cut short in a plain body isn't listed.** A cut before "to the sender" delivers the parcel, and a cut inside a labeled number makes up another.
- **A phrase in Chinese or Japanese isn't found inside a sentence,** since it has to begin and end with a word. The email is listed.

## Fixed since these reviews
Bugs 1, 2, 4 and 5 are fixed, and `--since` no longer hides a stuck parcel. Bug 9 is fixed only under a subject that says delayed, and bug 14 only for its two inputs with "last scan" or "last scanned". The other bugs stand.
