# Notes

## Open questions about the spec
- **When is a parcel stuck?** The spec gives no time. It's stuck after 5 days without progress, and the owner can change that.
- **Can a delivered parcel be returned?** Here it can't: a customer's return travels under a new number, so the update is flagged.
- **Which carriers?** The spec names none, and gives no sample emails. The built-in wording is English, in the style of UPS, USPS, FedEx, DHL, Royal Mail and DPD, and hasn't been tried on real mail.

## Rules that must always hold
1. A parcel's timeline is in the order that things happened, however late an email came. Ties are in the order of the mailbox.
2. An event is recorded once, however often I'm told of it, and none is lost or given to another parcel.
3. An impossible update is flagged, and never changes the parcel's state. A delivered parcel stays delivered.
4. I'm never told that a parcel was delivered because an email says that it will be, or wasn't.
5. A parcel that has stopped moving is listed as stuck, and one that has arrived never is.
6. An email that can't be understood is listed, and not silently skipped.
