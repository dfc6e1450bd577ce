# Notes

## Open questions

There are none.

## Rules that always hold

Who may see and do what:

- A **visitor** sees only the sign-in form. Someone who has **just joined** sees only their own
  account and the house rules, until the office says which vendor they are.
- A **vendor** sees the pitches, which shifts are open, and their own bookings, attendance,
  standing, usual shifts and time away. They book, cancel, keep usual shifts and ask to be excused,
  for themselves alone. They can't book a shift that's over, or cancel one that has started.
- **Office staff** see everything. They keep the lists of pitches and vendors, and book, cancel and
  keep usual shifts for any vendor. Only they record attendance, release a pitch, answer a request,
  and give or end time away.
- An **admin** also sets the house rules and gives out roles.
- Over the vendor that it's linked to, a staff or admin account has only a vendor's powers. So nobody
  records their own attendance, or edits or unlinks their own vendor.

Booking:

- For any one shift, a pitch is never held by two vendors, and a vendor is never booked on two pitches.
- Only a pitch's regular can book it early, even when the office books for them.
- A booking never moves to another vendor, pitch or shift.
- A closed pitch, or a vendor who has left, gets no new booking.
- No booking is canceled by a change of regular, a pitch closing, a vendor leaving, or a usual shift
  being removed.
- A vendor has at most one usual shift for a weekday and half.
- A usual shift never makes a booking that its vendor couldn't have made by hand at that moment, and
  never tries a date twice, whatever the clock has done.

Names:

- No pitch or vendor is given a name or a badge that looks like another's. Capitals and invisible
  characters never count as a difference, and nor do spaces in a pitch's name or a badge. Between the
  words of a vendor's name they do, so `Li Na` and `Lina` differ. Two vendors may share a name if a
  badge tells them apart, and the office's lists show it beside the name. A badge with nothing visible
  is no badge. An edit is only refused for a name or a badge that it changes.

Standing:

- A pitch's regular is the vendor with the largest number of recent shifts there that count, leaving
  out anyone who has left. In a tie it's whoever started there first. If no recent shift counts, the
  pitch has no regular.
- An attended or excused shift counts once it starts. A missed or unrecorded one doesn't count.
- A vendor started on a pitch at their first shift there that counts, however long ago that was.
- A regular who is given no warning keeps the pitch for seven days, unless a rival gains shifts or the
  office changes something.

Attendance:

- Nobody is marked attended or missed before a shift starts.
- No shift is excused unless the office marked it, or gave time away that covers it. Time away never
  covers a later booking by hand, or a usual shift that the vendor adds later.
- "Mark the rest attended" never changes a mark that's already been made, or a shift that it didn't
  list. The listed shifts are all marked, or none is.
- A shift can't be canceled while it's recorded, so a vendor can't wipe out an absence. The exception
  is that the office can cancel one whose pitch it has released.

Privacy:

- A vendor is never shown another vendor's name, attendance, or reason for being away.
- Other vendors' attendance changes only these things in what a vendor is shown. In all else, an
  excused shift looks like an attended one, time away like attending each day, and a missed shift like
  one that hasn't been recorded yet.
  - It decides whether a pitch has a regular, whether it's them, and what that lets them book.
  - It moves their figure while that's 3 or less, and decides their warning.
  - It lets the office release a shift, which looks like a cancellation.
  - It decides whether a usual shift is paused, how far ahead it books and who goes first, and so which
    shifts they see taken.

## Other rules

Pitches and vendors:

- Pitches and vendors are never deleted. A pitch can be closed, and a vendor marked as having left.
- The office can link an account to a vendor who has none, and can unlink it again. The account then
  sees their whole record. It can't be a staff account or a disabled one, though a linked account can
  be made staff afterward.

Booking:

- Mornings are 7:00 to 13:00 and afternoons 13:00 to 19:00, every day of the week. Times are in the
  time zone that an admin picks, which starts as UTC.
- The "recent" period starts as 28 days, and counts today as one of them.
- A day opens for booking at midnight. A shift that's under way can still be booked.
- The office can book a past shift that's recent enough to count, for someone who sold there without
  booking. It can't fill in older ones, so years on a pitch in a paper book don't win a tie. It can
  also cancel a shift that has started.

Attendance:

- A shift can be excused ahead of time. The office can correct a mark or clear it, and a cleared shift
  can be canceled.
- An absent vendor's pitch stays taken unless the office releases it. A released shift is still their
  booking, so they can't book another pitch for it until the office cancels it. Once a stand-in has
  the pitch, that shift can only be missed, excused or canceled.
- A released shift that's excused still counts, as does the stand-in's. If that's the first shift there
  for both, whoever booked it first started first.
- A vendor can ask to be excused, before a shift or after it, while it's recent enough to count.
  Asking changes nothing until the office excuses the shift. If it declines, they can ask again.
  A request waits until it's declined or the shift counts, and waits again if that mark is taken back.
- A vendor's record lists the last 365 days, counting today, and all that's to come.

Standing:

- The regular can change as the office records a shift, or overnight as old ones drop out. One vendor
  can be the regular of several pitches.
- Every regular is shown the last day on which any of their own shifts would still count, including one
  that's excused ahead. If her last shift counts until 10 March and her next is excused for the 14th,
  her card says 10 April.
- A regular's card has a warning exactly when, with no more shifts worked, they wouldn't be the regular
  just after one of the next seven midnights. Their own shifts that are excused ahead count once they
  start, and other vendors' shifts that don't count yet play no part. The warning has no date or
  number, and doesn't say whether anyone would take over. With "recent" set to 7 days, every regular
  has it unless they have a shift excused ahead.

Marking the rest of a day attended:

- It lists the day's unrecorded shifts on every pitch, closed ones included, in the sheet's order. The
  button isn't shown if there's none to list.
- It leaves out a shift that hasn't started, one that's the staff member's own, and one whose request
  to be excused is waiting. The list says how many, and counts each under the first of those reasons
  that fits.
- The list stays as it is while it's open, even past midnight, and going to another day closes it. A
  shift that's booked or starts meanwhile stays unrecorded, and doesn't stop the others.
- Confirming saves nothing unless each listed shift is just as it was listed, down to the words of a
  declined request. The office is then told so, and is shown that day's list as it now stands, which
  includes any new booking and may be empty.

Usual shifts:

- A usual shift is a pitch, a weekday and a half. Different vendors may have the same one. If several
  weekdays are added at once and one is refused, none is added.
- Its dates are tried when it's added, and within a minute after each midnight, or after starting if the
  app was off at midnight. That's each date that hasn't started and is within the vendor's reach, so a
  longer reach books nothing until the next midnight.
- A date that was taken, or is later canceled, has to be booked by hand. A usual shift that's removed
  and added again is a new one, which tries every date afresh.
- At midnight the regular goes first, and then whoever added theirs first.
- It's paused while the pitch is closed, the vendor has left, or none of their recent shifts there
  counts. Nothing is tried until the next midnight after that ends. It can be added while it would be
  paused, though the form only offers open pitches.
- A date that couldn't be booked is shown until it starts, except while the vendor has that booking
  after all. One that was booked and then canceled isn't shown.
- A change of time zone or of the server's clock that moves the date forward counts as a midnight. Once
  a clock that was ahead is put right, dates are tried at once if the app can tell that it has missed
  a midnight.

Time away:

- Time away excuses a vendor's booked, unrecorded shifts between two days, and can release those.
  It doesn't release one that was already excused. It's shown through its last day.
- It also covers the usual shifts that they had when it was given, and any that the office adds later.
  When one of those is booked automatically for a day within it, that's excused at once, and released if
  the office chose that. Another vendor's usual shift can then get the pitch the same night.
- It's refused if it overlaps another of that vendor's, even one that's over and no longer shown, and
  the refusal names the other's days. It's also refused if their usual shifts aren't those that the form
  listed, or if they have none, not even a paused one, and there's nothing to excuse.
- A notice tells the office what it doesn't cover, and stays until it's dismissed. A refusal for having
  nothing to excuse says the same, unless the vendor has no booking at all on those days. In order, the
  notice has:
  1. For a vendor with no usual shifts, the days after their last booking within the time away. Only
     the last of these days is given a year, and only if that differs from the first's. Any other date
     in the notice has a year if it isn't this year.
  2. Each open pitch where the vendor is the regular, once the shifts are excused, and has no usual
     shift. It gives the days after their last booking there within the time away, or all of its days if
     there's none. A pitch is left out if no days remain, or if they're just the days given above.
  3. By pitch, half and day, each date of their usual shifts within the time away that hasn't started,
     has been tried, and isn't booked for them there now. It says that these don't count unless they're
     booked and excused by hand, and never who else has one.
- The office can end it early, with the vendor back on any day from today to its last. From that day on,
  each shift that it excused is unrecorded and holds its pitch again, unless it has started or been
  marked since. Releasing a shift isn't marking it. If no days remain, the time away goes.
- A shift whose pitch a stand-in holds by then stays excused and released, and the office is told which
  until it dismisses that. A stand-in whose own shift was released doesn't hold it.
