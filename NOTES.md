# Notes

## Open questions

There are none.

## Rules that always hold

Who may see and do what:

- A **visitor** sees only the sign-in form. Someone who has **just joined** sees only their own
  account and the house rules, until the office says which vendor they are.
- A **vendor** sees the pitches, which shifts are open, and their own bookings, attendance,
  standing, usual shifts and time away. They book and cancel for themselves, add and remove their
  usual shifts, and can ask to be excused.
- **Office staff** see everything. They keep the lists of pitches and vendors, book, cancel and keep
  usual shifts for any vendor, record attendance, and give and end time away.
- An **admin** also sets the house rules and gives out roles.
- Over the vendor that it's linked to, a staff or admin account has only a vendor's powers. A
  colleague has to mark, clear or release those shifts, give or end time away, answer a request, book
  a shift that's over, cancel one that has started, and edit or unlink that vendor.

Booking:

- A pitch is never held by two vendors for the same shift.
- A vendor is never booked on two pitches for the same shift.
- Only a pitch's regular can book it early, even when the office books for them.
- A vendor can't book or cancel for anyone else, book a shift that's over, or cancel one that has
  started.
- A booking never moves to another vendor, pitch or shift.
- A usual shift never makes a booking that its vendor couldn't have made by hand at that moment.
- A usual shift never tries a date twice, whatever the clock has done.
- A vendor has at most one usual shift for a weekday and half. Removing one cancels no booking.

Names:

- No new badge or pitch name differs from another only by spaces or invisible characters.

Standing:

- A pitch's regular is the vendor with the most recent shifts there that count. In a tie it's
  whoever started there first. If no recent shift counts, the pitch has no regular.
- That means the largest number of shifts in the recent period, and not the latest shift.
- A vendor started on a pitch at their first attended or excused shift there, however long ago that
  was. A booking that they missed or canceled isn't a start.
- An excused shift counts just as an attended one does. A missed or unrecorded one doesn't count.
- Only the office records attendance, and nobody records their own.
- No shift is excused unless the office marked it, or gave time away that covers it. Time away never
  covers a later booking by hand, or a usual shift that the vendor adds later.
- Nobody has attended or missed a shift before it starts.
- "Mark the rest attended" never changes a mark that's already been made, or a shift that it didn't
  list. The listed shifts are all marked, or none is.
- A shift can't be canceled while it's recorded, so a vendor can't wipe out an absence. The exception
  is that the office can cancel one whose pitch it has released.
- A change of regular never cancels a booking.
- A regular who is given no warning keeps the pitch for seven days, unless a rival gains shifts or the
  office changes something.

Privacy:

- A vendor is never shown another vendor's name, attendance, or reason for being away.
- To other vendors, an excused shift looks like an attended one, and a missed shift looks like one
  that hasn't been recorded yet, unless the office chooses to release the pitch.
- Other vendors see a release as they would a cancellation.
- The exception to those two is what a vendor can work out from their own standing in a close race.
- Other vendors' attendance changes nothing that a vendor is shown, except whether a pitch has a
  regular, whether it's them, what that lets them book, a figure of 3 or less, the warning, a
  released shift, and which shifts get booked automatically.
- That last one is an exception to all of these. Attendance decides whether a usual shift is paused,
  how far ahead it books and who goes first, and other vendors see which shifts are then taken.
- Unless the office releases the pitch, other vendors see the same shifts taken whether a vendor is on
  time away or is marked attended each day.

## Other rules

- Badges and pitch names are compared without capitals, spaces or invisible characters. A badge that
  has nothing else is no badge.
- Two vendors with the same name need a badge number to tell them apart, and the office's lists show it
  beside the name. Names are compared without capitals or invisible characters, but a space between
  words counts, so `Li Na` and `Lina` differ.
- Look-alikes that are already saved stay usable. An edit is only refused for a name or a badge that it
  changes.
- Pitches and vendors are never deleted. A pitch can be closed, and a vendor marked as having left.
- A vendor needs no account. The office can link one to them later, which then sees their whole
  record, and can unlink it again. It can't be a staff account or a disabled one, though a linked
  account can be made staff afterward.
- Mornings are 7:00 to 13:00 and afternoons 13:00 to 19:00, every day of the week. Times are in the
  time zone that an admin picks, which starts as UTC.
- An admin sets the periods. They start as 28 days for "recent", with booking 7 days ahead for anyone
  and 14 for the regular.
- A regular's bookings aren't capped, so one who works every shift on a pitch can't be overtaken.
- A day opens for booking at midnight. A shift that's under way can still be booked.
- The office can book a past shift that's recent enough to count, for someone who sold there without
  booking. It can't fill in older ones, so years on a pitch in a paper book don't win a tie. It can
  also cancel a shift that has started.
- Closing a pitch, or marking a vendor as having left, stops new bookings and cancels none.
- "Recent" counts today as one of its days. The regular is worked out afresh whenever it's needed, so
  it can change as the office records a shift, or overnight as old ones drop out.
- A shift can be excused ahead of time, and counts once it starts.
- The office can correct a mark or clear it, and a cleared shift can be canceled. Once a stand-in has
  the pitch, the shift can only be missed, excused or canceled.
- A released shift is still its vendor's booking, so they can't book another pitch for it until the
  office cancels it.
- An absent vendor's pitch stays taken unless the office releases it. An excused shift still counts,
  as does the stand-in's. If that's the first shift there for both, whoever booked it first started
  first.
- A vendor is only given a figure for a pitch while one of their recent shifts there counts. Anyone
  else is just told whether it has a regular.
- A vendor's figure is exact if it's 3 or less, and otherwise "more than 3", whether they're behind or
  the regular. The office's figures are exact, except on the card of the vendor that they're linked to.
- A regular with no rival is told, in the same words, what a newcomer would need. That's one more than
  a vendor would who started there before them and comes back.
- Every regular is shown the last day on which any of their own shifts would still count. That includes
  one that's excused ahead, and the date doesn't stop at a gap. If her last shift counts until 10
  March and her next is excused for the 14th, her card says 10 April.
- A regular's card has a warning exactly when, with no more shifts worked, they wouldn't be the regular
  just after one of the next seven midnights. Their own shifts that are excused ahead count once they
  start, and other vendors' shifts that don't count yet play no part. The warning has no date or
  number, and doesn't say whether anyone would take over. With "recent" set to 7 days, every regular
  has it unless they have a shift excused ahead.
- A vendor who has left is nobody's regular. One vendor can be the regular of several pitches.
- A vendor can ask to be excused, before a shift or after it, while it's recent enough to count.
  Asking changes nothing until the office excuses the shift. If it declines, they can ask again.
  A request waits until it's declined or the shift counts, and waits again if that mark is taken back.
- A change of time zone leaves every mark as it is, even on a shift that now hasn't started.
- A vendor's record lists the last year. Older shifts are kept, and still decide who started first.

Marking the rest of a day attended:

- It lists the day's unrecorded shifts on every pitch, closed ones included, in the sheet's order. The
  button isn't shown if there's none to list.
- It leaves out a shift that hasn't started, one that's the staff member's own, and one whose request
  to be excused is waiting. The list says how many, and counts each under the first of those reasons
  that fits. A shift whose request was declined is listed.
- The list stays as it is while it's open, even past midnight, and going to another day closes it. A
  shift that's booked or starts meanwhile stays unrecorded, and doesn't stop the others.
- If a listed shift has been marked, canceled or asked about meanwhile, confirming saves nothing, even
  if that request has been declined since. The office is told so, and is shown that day's list as it
  now stands, which includes any new booking and may be empty.
- A mark that's made and cleared again doesn't stop it, since the shift is just as it was listed. Nor
  does a declined request that's made again in the same words, and declined again.

Usual shifts:

- A usual shift is a pitch, a weekday and a half. Different vendors may have the same one. If several
  weekdays are added at once and one is refused, none is added.
- Its dates are tried when it's added, and within a minute after each midnight, or after starting if the
  app was off at midnight. That's each date that hasn't started and is within the vendor's reach.
- Each date is tried once, so one that was taken or is later canceled has to be booked by hand. A usual
  shift that's removed and added again is a new one, which tries every date afresh.
- At midnight the regular goes first, and then whoever added theirs first.
- It's paused while the pitch is closed, the vendor has left, or none of their recent shifts there
  counts. Nothing is tried until the next midnight after that ends. It can be added while it would be
  paused, though the form only offers open pitches.
- A date that couldn't be booked is shown until it starts, except while the vendor has that booking
  after all. One that they already had when it was tried isn't shown.
- A change of time zone that moves the date forward counts as a midnight. So does a jump of the server's
  clock to a later day.
- Once a clock that was ahead is put right, dates are tried from the next midnight on, or at once if the
  app can tell that it has missed one. What was tried or booked under the wrong clock stays so.

Time away:

- Time away excuses a vendor's booked, unrecorded shifts between two days, and can release those.
  It doesn't release one that was already excused. It's shown through its last day.
- It also covers the usual shifts that they had when it was given, and any that the office adds later.
  When one of those is booked automatically for a day within it, that's excused at once, and released if
  the office chose that. Another vendor's usual shift can then get the pitch the same night.
- It's refused if it overlaps another of that vendor's, even one that's over and no longer shown. The
  refusal names the other's days.
- It's also refused if their usual shifts aren't those that the form listed.
- For a vendor with no usual shifts, not even a paused one, it's refused if there's nothing to excuse.
  And if it runs past the day of their last booking within it, the office is told which days come after
  that, and that nothing counts for the vendor on them. That stays on the screen until it's dismissed,
  and is said even if nothing was left to excuse. Gaps before that booking aren't listed.
- The same notice lists, by pitch, half and day, each date of the vendor's usual shifts within the time
  away that hasn't started, has been tried, and isn't booked for them there now. It says that these don't
  count unless they're booked and excused by hand, and never who else has one.
- It also names each open pitch where the vendor is the regular, once the shifts are excused, and has no
  usual shift. It gives the days after their last booking there within the time away, or all of its days
  if there's none. A pitch is left out if no days remain, or if the notice for a vendor with no usual
  shifts gives just those days. A refusal for having nothing to excuse names them too, unless the vendor
  has no booking at all on those days.
- The office can end it early, with the vendor back on any day from today to its last. From that day on,
  each shift that it excused is unrecorded and holds its pitch again, unless it has started or been
  marked since. Releasing a shift isn't marking it. If no days remain, the time away goes.
- A shift whose pitch a stand-in holds by then stays excused and released, and the office is told which
  until it dismisses that. A stand-in whose own shift was released doesn't hold it.
