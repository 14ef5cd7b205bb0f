# Notes

## Rules that must always hold
1. A parcel's timeline is in the order that things happened, however late an email came. Ties are in the order of the mailbox.
2. An event is recorded once, however often I'm told of it, and none is lost or given to another parcel. If it can't be told which parcel a row's status is for, I see the email listed.
3. An impossible update is flagged, and never changes the parcel's state. A delivered parcel stays delivered.
4. A delivery that's only promised, is denied, was missed, or was to me or a depot never puts a parcel under Delivered. Nor does a subject alone, if the body plainly says that the parcel wasn't delivered.
5. A parcel that has stopped moving is listed as stuck, unless I've closed it, and one that has arrived never is. A notice that only says it's late or hasn't moved never takes it off that list.
6. An email that can't be understood is listed, and not silently skipped. Closing a parcel only hides the lines that begin with its number, from emails sent before then.
7. If an email's subject gives my parcel another state, I'm told that it was delivered only when the email also says when.
8. Every parcel that I've shipped is on exactly one list, or is counted as closed or quiet, unless its row is listed as bad.
9. Closing a parcel never hides progress that I'm told of afterwards.
10. The shipments file's orders and times never change a parcel's events.
11. `--since` never hides a parcel with an event that I'm first told of at or after its time.

## Other rules
Parcels and lists
- A parcel is known by its tracking number alone, ignoring case, spaces and hyphens. Check digits aren't tested.
- Any sender is believed. The carrier that's shown is the domain that sent the latest applied update. A finished parcel is shown with the time that it first finished.
- Unfinished parcels are listed longest wait first, and finished ones newest first. They stay listed as long as their emails are in the mailbox, unless they're closed or quiet.
- A return to the same state after a delay restarts the wait, unless every email that tells of it was sent before any that tells of the delay. It was only a reminder when it came, and a backdated notice doesn't make it more (rule 5).
- An update dated after the current time is listed as not making sense, and is left out of the timeline.
- `--order` needs `--shipments`, can't go with `--parcel`, and prints its parcels in the file's order.
- A time for `--since` or in the shipments file is written as for `--now`, and a day alone means its start.

Closing and `--since`
- Both go by when an event was first told, and not by its own time. That's when the earliest email that tells of it was sent, whatever their order in the mailbox.
- Progress that's first told at or after the closing time reopens a parcel, which is then listed as if never closed, and marked "(reopened)". So does an "accepted" that's only flagged because a later notice dated a delay before it (rule 5). A later closing time closes it again.
- A parcel is quiet if each event in its timeline, flagged or not, was first told before the time for `--since`. One with no news is quiet if it was shipped before then. A closed parcel only counts as closed, but a reopened one can be quiet.
- Both apply to the lists, and a closed or quiet parcel has its timeline. `--since` hides nothing under "Doesn't make sense". Its time can't be after the current one, even with an option that prints timelines.

The shipments file
- It's UTF-8, with commas, and broken quoting makes it unreadable. Its columns may be in any order and case, and of two with one name the first is used. Other columns, and spaces around a cell, are ignored, and the cells that a short row lacks are empty.
- A row with empty tracking is skipped. Any other needs an order, a shipped time, a closed time or nothing, and a tracking number of 8 or more digits and letters A to Z, 5 of them digits.
- A row that fails is listed with its first bad column, and isn't used, even to find its number in emails. Rows are numbered as in a spreadsheet, so blank lines count, and line breaks inside a cell don't.
- Rows with one number are one parcel, shipped at the earliest of their times. It's closed only if every row is, again at the earliest. Orders are compared exactly, case included.
- A future time hasn't happened yet. So such a closed time leaves its row open, and a parcel with such a shipped time isn't counted, listed or found until it has an event.
- A parcel with no news comes after the others in a tie, and last in `--timelines`, in the file's order. One that waits from its shipping has "shipped" in place of "last moved".

The mailbox
- A damaged email is read as far as possible, and is listed too.
- Without a Date header, an email was sent at the time on the mbox's separator line. With neither, it gives no event, and is listed as "no date", even for a closed parcel.
- A Content-Length header is believed, as mutt and Dovecot need.
- A first message that holds a mail program's own folder data isn't an email, and isn't counted or listed.
- The plain body is read, unless it has no number or no status and the HTML one says more. A denial, a shortfall (see below) or a last scan in the plain body still counts then. Attachments aren't read, nor is HTML that its own tag hides.
- A line that fills 60 to 80 columns goes on in the next, if its sentence reaches a full stop there or further on, and it doesn't look like a table's row.
- A row is a line, or a sentence if the line ends with a full stop.

Numbers
- UPS, USPS and international postal (S10) numbers are known by their shape. Any other that isn't in the shipments file needs 8 characters, 5 of them digits, and a label such as "tracking number" or "parcel". With 10 characters, it may begin a table's row instead.
- A number from the shipments file needs no label, and may be in groups of any size that are parted by single spaces. Hyphens only join its groups after a label.
- Such a number is never taken from a longer one. It's part of one if a hyphen joins it to a word with a digit or of up to 4 letters, or a period joins it to digits. One in groups also is if a single space parts it from a word of under 8 characters with a digit, unless that's a date, a time or follows "order".
- In a link, a number only counts if it has a known shape or is from the shipments file, and isn't in groups.

Phrases
- The built-in wording is English, in the style of UPS, USPS, FedEx, DHL, Royal Mail and DPD. A phrase for `--phrases` overrides a built-in one with the same words, and needs double quotes if it has a comma.
- Any phrase that's denied, promised, conditional or part of a question is ignored, even past an aside, as in "has not, sadly, been delivered". A line that ends "Delivered: no", "n/a", "not yet", "pending" or "false" is a denial too, even in a table or with the answer on the line below.
- A delivery or a return that isn't in the past tense is a promise if its clause has a later time, such as "by Friday". One about parcels in general is ignored too, and so is a wish to have something delivered or returned, in any tense and even with a time.
- What "should have" happened is ignored, along with its time. So is what "was supposed to have", "ought to have" or "has yet to have" happened, or the like.
- "Still in transit", "remains in transit", "in transit since", "delayed in transit" and "stuck in transit" mean delayed, but "still on its way" means in transit. The date after "since" isn't the notice's time.
- Picked up at a post office or a postal facility, or by the recipient or the customer, means delivered. Any other "picked up" means accepted.
- If an email names several states without times, its subject picks one, or else the furthest wins. If that would be delivered, the email is listed as unclear, since it may just show a progress bar.

Where a parcel was delivered to
- Delivered to the sender, the shipper or the return address means returned. So does every other "delivered" for that parcel in the same email, unless the email dates one before the return. If the return only has a day, that means on an earlier day.
- Under a subject that says returned, even a "delivered" with a time is the delivery back, unless a history goes on to a later return. In an email about several parcels, if none is returning or returned, those that say "delivered" are unclear. If one is, the subject is taken to mean that one.
- Delivered, delivered back or returned to a place of the carrier's, such as a depot, a sorting center or a service point, doesn't end a journey.
- The parcel, a day, a time or a place may stand before the "to" of any of these, or of a phrase such as "delivered to a pickup point". That goes for the owner's own phrases too, except for those that are ignored.

A subject that says delivered
- A denial in the body leaves the parcel unclear, with no event, unless the body also gives its delivery a time of its own or says that it was to the sender. A denial states that the parcel wasn't delivered, didn't arrive or wasn't received. A condition, a question or a policy isn't one.
- A shortfall in the body leaves the parcel unclear but keeps its other events, unless the body gives it any other delivery. A shortfall says that it should have been delivered, or was delivered to a place of the carrier's.
- In an email about several parcels, a failed delivery is a denial too. One with no number in its sentence covers every parcel that the subject delivers, and a parcel that only has other statuses keeps them.

A subject that names other states, and not delivered
- A delivery needs a time of its own, in its sentence or its row of a history, or the email is read as if it weren't there. "Today" and a forecast aren't such a time. Nor is a time on a line of its own, such as "Date: …", unless there are two or more to make a history.
- In a delay notice, which is about one parcel and whose subject's only state is delayed, every other state needs such a time too. A last scan doesn't date an "in transit" there, so the parcel stays stuck. A "delivered to the sender" with no time still makes a return of a delivery that has one (rule 4).
- In a delay notice, if a history with its times on lines of their own has a status at both ends, and only one is a sentence, that one isn't a row. That doesn't hold if other rows are sentences too, or for a delivery.
- A slogan is never a row of a history. That's a delivery in mid-sentence, with no number, time or other status, that follows neither a word such as "was" nor one such as "parcel".
- If the subject names just one state, the email is read as if any progress bar weren't there. That's three or more statuses that end in their only delivery, which has no time of day, with just spaces, punctuation or line breaks between them. A delay, a sentence such as "It is on its way" or a history's row just above a whole bar isn't one of its steps.
- In an email about several parcels, the subject only outranks a delivery for the parcels whose numbers it gives. For the others, it only rules out a slogan or a progress bar.

Emails about several parcels
- A status belongs to the number before it, unless it's a heading over a list. A heading doesn't cover a row that denies or only promises its state. Parcels in one sentence share a status only if they're a list, as in "A and B" or "A (order 7), B (order 8)".
- Statuses that stand alone on their lines go to the numbers above them only if every parcel then has a status in the body, and none stands above the body's first number. Otherwise a parcel is unclear unless it has a status on its own row, or a heading with a colon and no lone status below it. A status still stands alone with a count, a day or a word such as "parcels", but not with a label or a time of day.
- Where a row of the body has a parcel's number and a status, a denial or a shortfall, another row with a status may have a stray in place of a number. Each is listed as "may be a tracking number". Its row goes to no parcel, and nor do the lines below it, up to the next parcel's number or heading with a colon.
- A stray is a run of 10 or more letters and digits, 5 of them digits, outside a link, that the email doesn't give as a parcel's elsewhere. In an email with a number from the shipments file, it may also be in groups of up to 4 digits, or be as short as that number.

Times
- An event's time is the one written beside its status, or on a line such as "Date: …". Failing that, it's when the email was sent.
- In an email about one parcel whose state is in transit, an "in transit" with no time of its own takes the first time after "last scan" or "last scanned" in the same sentence or row, even over a line such as "Date: …". A forecast isn't such a time, and of several scans the latest counts.
- A "Last updated" line gives an event's time only if it's straight above or below a line with a status. Blank lines between them don't count, since HTML's paragraphs have them.
- A day and a month straight before Street, St, Road, Rd, Drive, Dr, Lane, Avenue, Ave, Close, Court, Place or Way are an address. With a year or punctuation between, they're a date.
- A history's times may be on the lines above their statuses, or below. If a row in unknown words could be at either end, so that both fit, the email is listed as unclear.
- A time with no zone is in the Date header's zone, unless that's UTC. Then it's in the owner's.
- A day with no time of day means the end of that day, or the time of the email if that's earlier.
- A weekday with a time of day is the nearest day of that name. A weekday alone, or a date such as 1/5 with no year, isn't read.
- A missing year, and whether 01/05 is in January or May, are settled by the date nearest to the email's, even if that's in the future.
- No event is later than its email. A time that's over 12 hours later, or a later day, is a forecast: the status takes the email's time, or is ignored if it's delivered or returned.
- Events with the same time in one email are taken in the order of a journey.
