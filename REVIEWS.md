# Reviews

## 9 January 2027, of 2bc6f10

I read the server and the page, played scenes, and looked at pictures from Chromium at phone, tablet and desktop widths.

- **"Mark the rest attended":** a double press, lost replies, an outage, a restart, leaving the page, a vendor's call, and a shift listed twice. Also time away, and a cancellation and rebooking, under the open list.
- **The rest:** usual shifts and time away over six weeks, dialogs that are open while their rows move, invitations, look-alike names, and the ends of the calendar.
- **The built server,** with 200 pitches, 400 vendors and 15,200 bookings. Two confirmations raced a colleague's mark on each of 26 days, and just one of the three was saved each time. The office's queries that I timed took under 10 ms, and no mark was lost when the server was killed.

I found no wrong regular, double booking or lost data, and no bug in "Mark the rest attended".

### Bugs, worst first

1. **One badge number can be given out twice, if it's spaced differently.**
   - Input: under Vendors, add John Smith with the badge `A 12`, and then John Smith with `A12`.
   - Right answer: the second is refused, as `a  12` is. NOTES.md says that no two vendors have the same badge number, and no two pitches the same name, "whatever the capitals or spacing".
   - What it did: both were saved and listed. So one man has two records to split his shifts between, and vendors are never deleted. The pitches `Market Place` and `Marketplace` were both saved too, as were `Işık` and `IŞIK`. So were the badge `12`, and `12` with an invisible character that pasting can bring (U+200B after it, or U+202A and U+202C around it).
2. **On a phone, a reason for being excused is drawn one or two letters to a line.**
   - Input: Ann books tomorrow morning, and asks to be excused with "I have a hospital appointment". She opens Record, at 390 × 800.
   - Right answer: she can read her reason, as the office can on the day sheet at that width.
   - What it did: the reason was a column 12 pixels wide and 420 high, at the right edge. The office's screen for that vendor does the same, and there a reason of some 240 characters made one shift four screens tall. Once a request is answered, those two lists are the only places that show its reason.
3. **On an upright tablet, the office's "Sign out" is off the screen.**
   - Input: a staff member named `margaret.thompson` opens the day sheet, 820 pixels wide.
   - Right answer: the header fits, as it does at 768.
   - What it did: "Sign out" was past the right edge, and her avatar overlapped "Rules".

### For the owner to decide

I saw each of these. Most are gaps that README.md or NOTES.md names, so none is counted as a bug. Each starts on 1 March.

1. **Should time away warn about a pitch that no usual shift covers?** Ann is the Station's regular, and has booked it by hand to 14 March. Her one usual shift is at the Market. Time away to 25 April excused 15 shifts, with no notice, and she lost the Station on 11 April. Nor is there a notice for a vendor with no usual shifts who is away from 1 to 14 March, and has only booked the 14th.
2. **Should the list to mark point out a vendor who has left?** Ann had every morning as a usual shift, and was marked as having left. Her bookings held the pitch to 15 March, and "Mark the rest attended" listed her like anyone else.
3. **Should a waiting request be able to vanish unanswered?** "Mark the rest attended" leaves such a shift out. But marking it attended by hand, or canceling it, took the request off the office's list, and the question before canceling doesn't mention it.
4. **Should time away ask before it reaches far back?** With the first day's year mistyped as 2026, it excused eight of Bo's old unrecorded shifts, which made him the regular. Ending it early only gives back shifts that haven't started.
5. **Should a usual shift stay covered if its vendor removes it and adds it again?** Ann did so during eight weeks away, and its next dates were booked but not excused.
6. **Should a regular's card be more cautious?** Ann had three shifts and no rival, and read "Another vendor is more than 3 shifts from taking over". Bo, who had started there before her, took it with three. And with one shift on 11 February and one excused for 14 March, she read that her shifts "count until Sat 10 Apr", but wasn't the regular on 11 March. You've ruled on both.
7. **Are absences hidden well enough?** Bo's "3 shifts to go" became "More than 3" as Ann's afternoon started, which told him that it was excused. In another scene he had never sold on her pitch. On 16 March he saw three of her Tuesdays taken if she had attended on the 2nd, and one if she had missed it.
8. **Is a vendor who works in the office trusted too far?** As staff, Bo changed Ann's seven attended shifts to missed, and became the regular. As an admin, he was refused when he canceled his own shift that had started. He then set the time zone to New York's, canceled it, and set the zone back.
9. **Should a mark that's made and cleared stop the open list?** That's question 1 in NOTES.md. A colleague marked Ann missed and cleared it, and confirming marked her attended.
