# Reviews

## 9 January 2027, of 2bc6f10

I read the server and the page, played scenes, and looked at pictures from Chromium at phone, tablet and desktop widths.

- **"Mark the rest attended":** a double press, lost replies, an outage, a restart, leaving the page, a vendor's call, and a shift listed twice. Also time away, and a cancellation and rebooking, under the open list.
- **The rest:** usual shifts and time away over six weeks, dialogs that are open while their rows move, invitations, look-alike names, and the ends of the calendar.
- **The built server,** with 200 pitches, 400 vendors and 15,200 bookings. Two confirmations raced a colleague's mark on each of 26 days, and just one of the three was saved each time. The office's queries that I timed took under 10 ms, and no mark was lost when the server was killed.

I found no wrong regular, double booking or lost data, and no bug in "Mark the rest attended".

### Bugs, worst first

1. **One badge number can be given out twice, if it's spaced differently.**
   - Input: under Vendors, add John Smith with the badge `A 12`, and then John Smith with `A12`.
   - Right answer: the second is refused, as `a  12` is. NOTES.md says that no two vendors have the same badge number, and no two pitches the same name, "whatever the capitals or spacing".
   - What it did: both were saved and listed. So one man has two records to split his shifts between, and vendors are never deleted. The pitches `Market Place` and `Marketplace` were both saved too, as were `Işık` and `IŞIK`. So were the badge `12`, and `12` with an invisible character that pasting can bring (U+200B after it, or U+202A and U+202C around it).
2. **On a phone, a reason for being excused is drawn one or two letters to a line.**
   - Input: Ann books tomorrow morning, and asks to be excused with "I have a hospital appointment". She opens Record, at 390 × 800.
   - Right answer: she can read her reason, as the office can on the day sheet at that width.
   - What it did: the reason was a column 12 pixels wide and 420 high, at the right edge. The office's screen for that vendor does the same, and there a reason of some 240 characters made one shift four screens tall. Once a request is answered, those two lists are the only places that show its reason.
3. **On an upright tablet, the office's "Sign out" is off the screen.**
   - Input: a staff member named `margaret.thompson` opens the day sheet, 820 pixels wide.
   - Right answer: the header fits, as it does at 768.
   - What it did: "Sign out" was past the right edge, and her avatar overlapped "Rules".

### For the owner to decide

I saw each of these. Most are gaps that README.md or NOTES.md names, so none is counted as a bug. Each starts on 1 March.

1. **Should time away warn about a pitch that no usual shift covers?** Ann is the Station's regular, and has booked it by hand to 14 March. Her one usual shift is at the Market. Time away to 25 April excused 15 shifts, with no notice, and she lost the Station on 11 April. Nor is there a notice for a vendor with no usual shifts who is away from 1 to 14 March, and has only booked the 14th.
2. **Should the list to mark point out a vendor who has left?** Ann had every morning as a usual shift, and was marked as having left. Her bookings held the pitch to 15 March, and "Mark the rest attended" listed her like anyone else.
3. **Should a waiting request be able to vanish unanswered?** "Mark the rest attended" leaves such a shift out. But marking it attended by hand, or canceling it, took the request off the office's list, and the question before canceling doesn't mention it.
4. **Should time away ask before it reaches far back?** With the first day's year mistyped as 2026, it excused eight of Bo's old unrecorded shifts, which made him the regular. Ending it early only gives back shifts that haven't started.
5. **Should a usual shift stay covered if its vendor removes it and adds it again?** Ann did so during eight weeks away, and its next dates were booked but not excused.
6. **Should a regular's card be more cautious?** Ann had three shifts and no rival, and read "Another vendor is more than 3 shifts from taking over". Bo, who had started there before her, took it with three. And with one shift on 11 February and one excused for 14 March, she read that her shifts "count until Sat 10 Apr", but wasn't the regular on 11 March. You've ruled on both.
7. **Are absences hidden well enough?** Bo's "3 shifts to go" became "More than 3" as Ann's afternoon started, which told him that it was excused. In another scene he had never sold on her pitch. On 16 March he saw three of her Tuesdays taken if she had attended on the 2nd, and one if she had missed it.
8. **Is a vendor who works in the office trusted too far?** As staff, Bo changed Ann's seven attended shifts to missed, and became the regular. As an admin, he was refused when he canceled his own shift that had started. He then set the time zone to New York's, canceled it, and set the zone back.
9. **Should a mark that's made and cleared stop the open list?** That's question 1 in NOTES.md. A colleague marked Ann missed and cleared it, and confirming marked her attended.

## 9 January 2027, of cc0c19f

The code is the same as in the review above, so I looked where that didn't, and haven't repeated its findings.

- **Scenes:** a server's clock that's wrong and then corrected, every time zone on the list, new periods, and lists longer than a page. Also a demotion, an unlinking and an ended session under an open screen, and an invited person who tries to join.
- **The built page, driven in Chromium:** signing out of a borrowed phone and going Back, a double click on a mark, and the office's screens at 360 pixels wide.
- **The built server** kept the bookings, marks, requests and standings that two earlier versions had saved (d4e2fd6 and ef81cda). Two admins raced to demote each other 100 times, and one was always left.
- **The longest periods,** with 200 pitches, 400 vendors and over 50,000 bookings. The slowest query that I timed was a vendor's board, at 51 ms. In another run I killed the server partway through a night's 2,800 usual shifts, and it booked the rest within a second of starting.

I found no double booking or lost data, and nothing that shows a vendor someone else's record.

### Bugs, worst first

Each starts at 9:00 on Monday 1 March 2027.

1. **If the server's clock has once been far ahead, usual shifts stop being booked, even after it's corrected.**
   - Input: Ann is the Station's regular, and has every morning as a usual shift, which books her to 15 March. The server runs for ten seconds with its clock a year ahead, and the clock is then put right. In a scene, that's `move_clock(24h * 365)`, `wait(10s)` and `move_clock(-24h * 365)`. It also happens with 31 days, and if the server starts with the wrong date.
   - Right answer: by 11 March she's booked to the 25th, as she is if the clock was a day ahead or a year behind. NOTES.md says that dates are tried "within a minute after each midnight".
   - What it did: on 11 March she was still only booked to the 15th, despite a restart, and Bo could book her morning of the 16th. Her usual week still read "Its next dates will be tried at midnight". With time away to 29 April, she stopped being the regular on 12 April, when she should have had 28 shifts. Booking began again the night after an admin saved the same time zone again.
2. **A pitch's standings show only 25 vendors, with no sign that there are more.**
   - Input: 30 vendors each attend one of the Station's 30 shifts from 8 to 22 February. The office opens the Station, under Pitches.
   - Right answer: all 30 are listed, or the table has a second page, as a vendor's shifts do. Each has a recent shift that counts, and the last five are just one shift from being the regular.
   - What it did: it listed the first 25, with no count and no way to the next page. Sorted by "Started here" with the latest first, the table left out the regular.
3. **After a change of time zone, the day sheet can hide a mark.**
   - Input: the office marks Ann attended and Bo missed for this morning. An admin then changes the time zone from UTC to America/New_York, where it's 4:00.
   - Right answer: the sheet shows both marks. NOTES.md says that the change "leaves every mark as it is, even on a shift that now hasn't started".
   - What it did: the heading read "2 booked · 1 attended · 1 missed", but neither shift showed its mark. Ann's had only an "Excuse" button, and Bo's "Release" and "Excuse". Ann's mark buttons were back once the shift had started there.

### For the owner to decide

I saw each of these. The rules allow them, so none is counted as a bug.

1. **Should time away warn about dates that the vendor has already canceled?** Ann, the regular, had every morning as a usual shift. She canceled 2 to 15 March, as someone might on getting a date for hospital, and the office then gave her time away for those days. Its form said that it covered her usual shifts, and her screen said that the shifts it covers are excused. None was, and the only sign was "0 shifts were excused", shown as a success. Bo stood in, and became the regular on 8 March. If she hadn't canceled, she'd have led by 21 shifts to 15.
2. **Should new periods book usual shifts at once?** An admin changed the days ahead from 7 and 14 to 21 and 28. The regular's usual shifts waited for midnight, and before then Bo booked her mornings from 16 to 22 March.
3. **Should trying again clear a colleague's mark?** Two clerks both pressed Attended for Ann. The second was told "That wasn't saved… Please check it and try again", and pressing Attended again left the shift unrecorded.
4. **Should "Make admin" ask first?** Under People, one tap made Bo an admin, who can see every absence and disable the other admins. On a phone that button is beside "Disable".
5. **Should disabling a vendor's account pause their usual shifts, or say that it doesn't?** Ann couldn't sign in to cancel, but ten more of her mornings were booked over the next ten nights. The office's screen for her still read "Books online".
6. **Should the lists be searchable by status, and sorted by number?** Searching Vendors for "left", or Pitches for "closed", found nothing, though a row showed that word. The day sheet puts "Pitch 10" before "Pitch 2".
