# Notes

## Open questions

1. **How much may a vendor's standing say about other vendors?** The brief hides absences, and also
   has vendors see how close they are, which depends on how often others turned up. A vendor is
   given one figure for each pitch: how many shifts separate them from the regular, or from whoever
   is closest behind. It comes with no name, date or reason. Someone who knows who sells at a pitch,
   and watches that figure every day, could still work out that a shift didn't count, or guess at an
   excuse if one counted while the corner stood empty. Timing tells too. A shift that was excused
   ahead of time moves the figure at 7:00 or 13:00 sharp, even if its pitch was released, while an
   attended one only moves it once it's recorded. Should shifts count only from the next day? That
   would hide the timing, but a vendor would wait overnight to earn a pitch, so we haven't done it.
2. **What does "the most recent attended shifts" mean?** We read it as the largest number of
   attended shifts in a recent period, and not as the latest shift. The brief gives no periods, so an
   admin sets them. They start as 28 days for "recent", with booking 7 days ahead for anyone and 14
   for the regular.
3. **When did someone "start there"?** At their first attended or excused shift on that pitch,
   however long ago that was. A booking that they missed or canceled isn't a start.
4. **Should a regular's bookings be capped?** They aren't, so a regular who books and works every
   shift on a pitch can't be overtaken.

## Rules that always hold

Who may see and do what:

- A **visitor** sees only the sign-in form. Someone who has **just joined** sees only their own
  account and the house rules, until the office says which vendor they are.
- A **vendor** sees the pitches, which shifts are open, and their own bookings, attendance and
  standing. They book and cancel for themselves, and can ask to be excused.
- **Office staff** see everything. They keep the lists of pitches and vendors, book and cancel for
  any vendor, and record attendance.
- An **admin** also sets the house rules and gives out roles.

Booking:

- A pitch is never held by two vendors for the same shift.
- A vendor is never booked on two pitches for the same shift.
- Only a pitch's regular can book it early, even when the office books for them.
- A vendor can't book or cancel for anyone else, book a shift that's over, or cancel one that has
  started.
- A booking never moves to another vendor, pitch or shift.

Standing:

- A pitch's regular is the vendor with the most recent shifts there that count. In a tie it's
  whoever started there first. If no recent shift counts, the pitch has no regular.
- An excused shift counts just as an attended one does. A missed or unrecorded one doesn't count.
- Only the office records attendance, and nobody has attended or missed a shift before it starts.
- A shift can't be canceled while it's recorded, so a vendor can't wipe out an absence. The exception
  is that the office can cancel one whose pitch it has released.
- A change of regular never cancels a booking.

Privacy:

- A vendor is never shown another vendor's name, attendance, or reason for being away.
- To other vendors, an excused shift looks like an attended one, and a missed shift looks like one
  that hasn't been recorded yet, unless the office chooses to release the pitch.
- Other vendors see a release as they would a cancellation.
- The exception to those two is that an excused shift can move a rival's figure when it starts
  (question 1).

## Other rules

- No two pitches have the same name, and no two vendors the same badge number, whatever the capitals
  or spacing. Two vendors with the same name need a badge number to tell them apart, and the office's
  lists show it beside the name.
- Pitches and vendors are never deleted. A pitch can be closed, and a vendor marked as having left.
- A vendor needs no account. The office can link one to them later, which then sees their whole
  record, and can unlink it again. It can't be a staff account or a disabled one.
- Mornings are 7:00 to 13:00 and afternoons 13:00 to 19:00, every day of the week. Times are in the
  time zone that an admin picks, which starts as UTC.
- A day opens for booking at midnight. A shift that's under way can still be booked.
- The office can book a past shift that's recent enough to count, for someone who sold there without
  booking. It can also cancel a shift that has started.
- Closing a pitch, or marking a vendor as having left, stops new bookings and cancels none.
- "Recent" counts today as one of its days. The regular is worked out afresh whenever it's needed, so
  it can change as the office records a shift, or overnight as old ones drop out.
- A shift can be excused ahead of time, and counts once it starts.
- The office can correct a mark or clear it, and a cleared shift can be canceled. Once a stand-in has
  the pitch, the shift can only be missed, excused or canceled.
- A released shift is still its vendor's booking, so they can't book another pitch for it until the
  office cancels it.
- An absent vendor's pitch stays taken unless the office releases it. An excused shift still counts,
  as does the stand-in's. If that's the first shift there for both, whoever booked it first started
  first.
- A vendor is only given a figure for a pitch while one of their recent shifts there counts. Anyone
  else is just told whether it has a regular.
- A vendor who has left is nobody's regular. One vendor can be the regular of several pitches.
- A vendor can ask to be excused, before a shift or after it, while it's recent enough to count.
  Asking changes nothing until the office excuses the shift. If it declines, they can ask again.
  A request waits until it's declined or the shift counts, and waits again if that mark is taken back.
- Time away excuses a vendor's unrecorded shifts between two days. Only a booked shift can be
  excused, so for a long absence the office keeps booking their usual shifts and excusing them.
- A vendor who is made staff gets the office's screens and rights, even over their own record.
- A vendor's record lists the last year. Older shifts are kept, and still decide who started first.
