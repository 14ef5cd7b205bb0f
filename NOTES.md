# Notes

## Rules that must always hold
1. A parcel's timeline is in the order that things happened, however late an email came. Ties are in the order of the mailbox.
2. An event is recorded once, however often I'm told of it, and none is lost or given to another parcel. If it can't be told which parcel a row's status is for, I see the email listed.
3. An impossible update is flagged, and never changes the parcel's state. A delivered parcel stays delivered.
4. A delivery that's only promised, is denied, was missed, or was to me or a depot never puts a parcel under Delivered. Nor does a subject alone, if the body plainly says that the parcel wasn't delivered.
5. A parcel that has stopped moving is listed as stuck, unless I've closed it, and one that has arrived never is. A notice that only says it's late or hasn't moved never takes it off that list.
6. An email that can't be understood is listed, and not silently skipped. Closing a parcel only hides the lines that begin with its number, from emails sent before then.
7. If an email's subject gives my parcel another state, I'm told that it was delivered only when the email also says when.
8. Every parcel that I've shipped is on exactly one list, or is counted as closed or quiet, unless its row is listed as bad.
9. Closing a parcel never hides progress that I'm told of afterwards.
10. The shipments file's orders and times never change a parcel's events.
11. `--since` never hides a parcel with an event that I'm first told of at or after its time.

## Other rules
Parcels and lists
- A parcel is known by its tracking number alone, ignoring case, spaces and hyphens. Check digits aren't tested.
- Any sender is believed. The carrier that's shown is the domain that sent the latest applied update.
- A parcel is stuck after 5 days without progress, unless `--stuck-after` gives another number.
- A return after a delivery is flagged, since a customer's return travels under a new number.
- A parcel's first event may have any state.
- Progress is a scan in transit, or a change to any state but delayed. So delay notices, and reminders of any state but in transit, don't keep a parcel off the stuck list.
- A return to the same state after a delay restarts the wait, unless every email that tells of it was sent before any that tells of the delay. It was only a reminder when it came, and a backdated notice doesn't make it more (rule 5).
- Unfinished parcels are listed longest wait first, and finished ones newest first. They stay listed as long as their emails are in the mailbox, unless they're closed or quiet.
- A parcel is quiet if each event in its timeline, flagged or not, was told by an email sent before the time for `--since`. The event's own time doesn't matter. One with no news is quiet if it was shipped before then. A closed parcel only counts as closed, but a reopened one can be quiet.
- An event is new to `--since` only if none of the emails that tell it was sent before that time, whatever their order in the mailbox. A line under "Doesn't make sense" that gives no event, such as an update in the future, doesn't keep its parcel from being quiet.
- `--order` needs `--shipments`, can't go with `--parcel`, and prints its parcels in the file's order.
- `--since` may be the current time, but no later. It's checked even with `--timelines`, `--parcel` or `--order`, where it has no effect.
- An update dated after the current time is listed as not making sense, and is left out of the timeline.
- A damaged email is read as far as possible, and is listed too.
- A Content-Length header is believed, as mutt and Dovecot need. If another program keeps a sender's own, one that ends exactly where a later email does makes the two one email, with the first one's date and no warning.
- A first message that holds a mail program's own folder data isn't an email, and isn't counted or listed.

The shipments file
- Its columns may be in any order and case. Other columns, and spaces around a cell, are ignored. Its times, and that for `--since`, are written as for `--now`, and a day alone means its start.
- A row with empty tracking is skipped. Any other needs an order, a tracking number of 8 or more letters and digits, 5 of them digits (spaces and hyphens aside), a shipped time, and a closed time or nothing. A row that fails isn't used, and is listed with its first bad column.
- Rows with one number are one parcel, shipped at the earliest of their times. It's closed only if every row is, again at the earliest.
- A shipped parcel with no news comes after the others in a tie, and last in `--timelines`, in the file's order.
- A closed parcel still has its timeline. If progress comes from an email sent at or after the closing time, it's listed as if never closed, and marked "(reopened)". The event's own time doesn't matter. A later closing time closes it again.
- An email needn't label a number from the file, and may have it in groups parted by single spaces. It's never taken from a longer number.
- It's UTF-8, with commas. Broken quoting makes it unreadable. If two columns have one name, the first is used, and the cells that a short row lacks are empty.
- Rows are numbered as in a spreadsheet, so blank lines count, and line breaks inside a cell don't.
- A tracking number's letters are A to Z. Orders are compared exactly, case included.
- A bad row's number isn't looked for in emails, even if it's only the order or a time that's bad.
- A row whose closed time is in the future is still open, so its parcel is too.
- A parcel with no event and a shipped time in the future isn't counted, listed or found by `--order` or `--parcel`. Once it has an event, it's listed with its orders.
- An event that several emails tell reopens a parcel only if none of them was sent before the closing time, whatever their order in the mailbox.
- An "accepted" that's only flagged because a later notice dated a delay before it still reopens its parcel. Otherwise that notice could close a stuck parcel again (rule 5).
- An email with no date reopens nothing, since it gives no event. It's always listed as "no date". Without a Date header, an email was sent at the time on the mbox's separator line.
- A parcel whose only progress is a first event of delayed waits from when it was shipped, if that's before the event. Its row has "shipped" in place of "last moved".
- A number from the file counts in a link, but not in groups there. Its groups may have any size, and a tab or two spaces don't join them. Hyphens only do after a label.
- It's part of a longer number if a hyphen joins it to a word with a digit or of up to 4 letters, or a period joins it to digits. One in groups also is if a single space parts it from a word of under 8 characters with a digit, unless that's a date, a time or follows "order".
- In an email with a number from the file, a stray (see below) may also be in groups of up to 4 digits, or be as short as that number. So a report's row whose number the file lacks is listed, and doesn't go to the parcel above.

Numbers and phrases
- The built-in wording is English, in the style of UPS, USPS, FedEx, DHL, Royal Mail and DPD.
- UPS, USPS and international postal (S10) numbers are known by their shape. Any other that isn't in the shipments file needs 8 characters, 5 of them digits, and a label such as "tracking number" or "parcel". With 10 characters, it may begin a table's row instead.
- The plain body is read, unless the HTML one has a number or a status that it lacks. Attachments aren't read, nor is HTML that its own tag hides, though what a style sheet hides is. In a link only a number of a known shape, or from the shipments file, counts.
- A line that fills 60 to 80 columns goes on in the next, if its sentence reaches a full stop there or further on, and it doesn't look like a table's row.
- A phrase that's denied, promised, conditional or part of a question is ignored. That only works in English, even for the owner's own phrases.
- A denial or a promise reaches past an aside, as in "has not, sadly, been delivered" or "as soon as your parcel, 1Z…, is delivered". A line that ends "Delivered: no", "n/a", "not yet", "pending" or "false" is a denial too, even in a table or with the answer on the line below.
- If the body states that a parcel wasn't delivered, didn't arrive or wasn't received, a subject that says delivered leaves it unclear, unless the body also gives its delivery a time of its own or says that it was delivered to the sender. A condition, a question or a policy about parcels in general changes nothing.
- In an email about several parcels, a failed delivery is such a denial too. One with no number in its sentence covers every parcel that the subject delivers, and a parcel that only has other statuses keeps them.
- A delivery or a return that isn't in the past tense is a promise if its clause has a later time, such as "by Friday" or "next week". One about parcels in general, as in "Unclaimed parcels are returned to sender", is ignored too.
- What "should have" happened is ignored, along with its time. So is what "was supposed to have", "was due to have", "was meant to have", "ought to have" or "has yet to have" happened, or the like.
- If the body says that a parcel should have been delivered, or was delivered to a place of the carrier's, and gives it no other delivery, a subject that says delivered leaves it unclear. Its other events are kept.
- To have something delivered or returned is a wish, in any tense and even with a time, so "We had your parcel delivered" is ignored too.
- Delivered to the sender, the shipper or the return address means returned. So does every other "delivered" for that parcel in the same email, unless the email dates one before the return. If the return only has a day, that means on an earlier day.
- Under a subject that says returned, even a "delivered" with a time is the delivery back, unless a history goes on to a later return.
- Delivered or returned to a place of the carrier's, such as a depot, a sorting center or a service point, doesn't end a journey. Nor does "delivered back to" one.
- Naming the parcel, a day, a time or a place before "to" changes nothing about a delivery to the sender or the carrier, or about a phrase such as "delivered to a pickup point". That goes for the owner's own phrases too, except for those that are ignored.
- "Still in transit", "remains in transit", "in transit since", "delayed in transit" and "stuck in transit" mean delayed. The date after "since" isn't the notice's time. A plain "in transit" is progress, and so is "still on its way".
- Picked up at a post office or a postal facility means delivered. Any other "picked up" is accepted, unless it's by the recipient or the customer.
- If an email names several states without times, its subject picks one, or else the furthest wins. If that would be delivered, the email is listed as unclear, since it may just show a progress bar.
- Three or more statuses that end in their only delivery, with just spaces, punctuation or line breaks between them, are a progress bar. Under a subject that names one state other than delivered, the email is read as if the bar weren't there. A delay, or a sentence such as "It is on its way", just above a whole bar isn't one of its steps, and nor is a history's row with its time. It isn't a bar if its "Delivered" has a time of day.
- Under a subject that names other states and not delivered, any phrase for delivered needs a time of its own, in its sentence or its row of a history. Otherwise the email is read as if the phrase weren't there. "Today" and a forecast aren't such a time. Nor is a time on a line of its own, such as "Date: …", unless there are two or more to make a history.
- In an email about one parcel, under a subject whose only state is delayed, every other state needs such a time too. A last scan doesn't date an "in transit" there, so the parcel stays stuck. A "delivered to the sender" that has none still makes a return of a delivery that has one (rule 4).
- In such a notice, if a history with its times on lines of their own has a status at both ends, and only one is a sentence, that one isn't a row. That doesn't hold if other rows are sentences too, or for a delivery.
- Under a subject that names other states and not delivered, a slogan is never a row of a history. That's a delivery in mid-sentence, with no number, time or other status, that follows neither a word such as "was" nor one such as "parcel".
- A phrase in the file for `--phrases` overrides a built-in one with the same words, and needs double quotes if it has a comma.
- In an email about several parcels, the subject outranks a delivery for the parcels whose numbers it gives. One such as "Your parcels are on their way" needn't be about all of them, so it only rules out a slogan or a progress bar.
- Under a subject such as "Parcels returned to sender", if no parcel in the email is returning or returned, those that say "delivered" are unclear. If one is, the subject is taken to mean that one, and the others are believed.
- In an email about several parcels, a status belongs to the number before it, unless it's a heading over a list. A heading doesn't cover a row that denies or only promises its state.
- In such an email, statuses that stand alone on their lines go to the numbers above them only if every parcel then has a status, and none stands above the body's first number. A status in the subject doesn't make up for one that's missing in the body. Otherwise a parcel is unclear unless it has a status on its own row, or a heading with a colon and no lone status below it.
- A status still stands alone with a count, a day or a word such as "parcels", as in "Delivered today (2)". It doesn't with a label or a time of day.
- Where a row of the body has a parcel's number and a status, a denial, a missed delivery or one to a depot, another row with a status may have a stray in place of a number: a run of 10 or more letters and digits, 5 of them digits, outside a link. Each stray is listed as "may be a tracking number". Its row goes to no parcel, and nor do the lines below it, up to the next parcel's number or heading with a colon. A number that the email gives as a parcel's elsewhere is that parcel's, and no stray.
- A row is a line, or a sentence if the line ends with a full stop.
- Parcels in one sentence share a status only if they're a list, as in "A and B" or "A (order 7), B (order 8)".

Times
- An event's time is the one written beside its status, or on a line such as "Date: …". Failing that it's the Date header, and then the time on the mbox's separator line.
- In an email about one parcel whose state is in transit, an "in transit" with no time of its own takes the first time after "last scan" or "last scanned" in the same sentence or row, even over a line such as "Date: …". A forecast isn't such a time, and of several scans the latest counts.
- A "Last updated" line gives an event's time only if it's straight above or below a line with a status. Blank lines between them don't count, since HTML's paragraphs have them.
- A day and a month straight before Street, St, Road, Rd, Drive, Dr, Lane, Avenue, Ave, Close, Court, Place or Way are an address. With a year or punctuation between, they're a date.
- A history's times may be on the lines above their statuses, or below. If a row in unknown words could be at either end, so that both fit, the email is listed as unclear.
- A time with no zone is in the Date header's zone, unless that's UTC. Then it's in the owner's.
- A day with no time of day means the end of that day, or the time of the email if that's earlier.
- A weekday with a time of day is the nearest day of that name. A weekday alone, or a date such as 1/5 with no year, isn't read.
- A missing year, and whether 01/05 is in January or May, are settled by the date nearest to the email's, even if that's in the future.
- No event is later than its email. A time that's over 12 hours later, or a later day, is a forecast: the status takes the email's time, or is ignored if it's delivered or returned.
- Events with the same time in one email are taken in the order of a journey.
