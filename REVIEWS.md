# Reviews

## 8 January 2027, at e450757
Three bugs, all on the page. I found no way to exceed a limit, shut in a crew that's booked or checked in, or get wrong person-hours.

**Tried on the built server:** strangers, a member on someone else's crew, a deputy against a director's account, odd head counts, 20 additions at once, and an addition repeated across a crash. With 130 spaces and 14,600 bookings, a change of plan took 0.9 s, and each screen opened in under half a second.

**Tried in scenes and Chromium:** outages and lost replies, stale screens and edits, half-filled forms, the years 0 and 9999, the hour that comes twice, a clock that's set back, and names with Arabic, quotes, formulas and line breaks, on screen and in the download.

The cases use the tests' small tomb, from 11:00 on Monday 1 March 2027, unless they say otherwise.

### Bugs
1. **Arabic names scramble the overdue warning.**
   - Input: name the tomb "مقبرة سنفر", Crypt "غرفة الدفن" and Ann "أحمد علي". That leader has 3 people in Crypt for 11:00–12:00. Look at the first screen in Chromium at 12:05.
   - Right answer: it reads, from left to right, "Overdue in TOMB: LEADER's crew in SPACE, 3 people". The warning has to say who is where and how many, and these are ordinary names in Egypt.
   - What it did: it's drawn as "Overdue in LEADER :TOMB's crew in 3 ,SPACE people". The leader and the tomb change places, and the number is parted from "people". The "Repeat" dialog for that booking is drawn as "4 people in 12:00–11:00 ,SPACE", with its hours reversed. The text itself is in order, so this shows only in a picture.
2. **On a slow connection, a typed date lands in the wrong year.**
   - Input: on the built server, in Chromium with 400 ms of latency, open a tomb's day for 1 February 2027. Type 01052028 into "Date" (month, day, year), at four keys a second.
   - Right answer: 5 January 2028, which is what it opens with no latency.
   - What it did: the field lost digits and read 0028, while the screen showed 5 January **2027**. On leaving the field, that became 2027 too, with no message. The logbook's "First day" does the same: 11152025, typed over 10 October 2026, gave the logbook from 15 November **2026**. Both happened in each of four tries, at 300 to 600 ms.
3. **The not-found screen has no overdue warning.**
   - Input: Ann checks in 3 to Crypt for 11:00–12:00. At 12:01 Bo, who's signed in, opens /nowhere.
   - Right answer: the warning, since NOTES.md says "Every screen warns of each overdue crew". The screens for a removed tomb and a forbidden address do show it.
   - What it did: "There's nothing at this address.", and no warning.

### For the owner to decide
I saw each of these. They're deliberate or already known, but could hurt someone.
1. **Should "End now" check out a crew that its screen still shows as "Expected"?** A deputy has Ann's booking open, and loses the connection. Ann checks 3 in to Crypt at 11:20. At 11:25 the deputy ends what looks like a no-show, and the connection comes back. Her crew is checked out, and the deputy isn't told that it had gone in. Bo then books blocking work in Shaft and checks in. No overdue warning will come, and Ann's notice waits for her to come up. A request that's slow by a moment does the same.
2. **Should later work be warned of an overdue crew?** At 12:14, with Ann overdue in Crypt, blocking Shaft now is refused. But the form offers 12:15, says "This fits", and books it. Only the check-in would be refused, so a crew that skips that shuts her in.
3. **Should anything warn of a crew that never checked in?** If it went down anyway, it stops counting at its booked end, with no warning. If it never came, the logbook still counts its hours, unless "Not checked in" is filtered out.
4. **Should blocking work keep other crews out of its own space?** Bo can block Shaft, and check in, while Ann's crew is working in Shaft.
5. **Should an addition be correctable?** With two missing, Ann and a deputy each record the same latecomer. The crew then has 4 inside for 3, and the logbook keeps that for good.
6. **Should a later addition ever be taken for a repeat?** Ann adds 1, and the replies to her writes are lost for 50 seconds, though her screen keeps updating. She sees that it was saved, and closes the dialog. Half an hour later she adds another 1. The page says "That was the same as your earlier try, so it's been saved only once", and the overdue warning later says 2 people for 3. After a full outage, or a reload, it's counted rightly.
7. **Should the logbook give real times in the hour that comes twice?** On 28 October 2027, a check-in at the second 23:10, an addition at 23:30 and a check-out at 23:50 all read 23:59. The person-hours are right.
8. **Should a clock that's set back be trusted?** After one went from 14:00 to 11:30, an overdue crew's warning went, and work that was already in the logbook could be canceled, which erased its line.
9. **Should names that only look alike be refused?** Bo can call himself "аnn", with a Cyrillic а, and then can't be told from Ann in warnings or the logbook.

### A gap in the checks
`State.rules` accepts a change that saves an exact second copy of a crew that's already checked in, even from a member who doesn't lead it. A crew of 2 would then count as 4. No request does this today, so it isn't a bug, but README.md had it as proved of any later one.

## 8 January 2027, a second review, at b8dbbd7
Five more bugs. The code is the same as in the review above, so its three still stand. The cases use the same tomb and day.

**Tried on the built server:** inviting twice or above one's rank, spent and disabled links, a mail relay that refuses or is down across a restart, and two directors demoting each other at once. I also upgraded from 456567c with a form open, went back to it, started two servers on one folder, reached the data by a link, and cut its files short. Nothing was lost, and a damaged journal was refused. In a tomb 25 spaces deep with 3,660 bookings, a change of plan took 1.9 s.

**Tried in scenes and Chromium:** double clicks, a question left open while its booking changes, two edits that clash, nine tabs, Back after signing out, a long outage, drafts across days, the logbook's search and filters, long names, phones, and 600 random steps.

### Bugs
1. **A change to the plan can put an overdue crew behind blocking work that's under way.**
   - Input: Ann checks in 3 to Annex for 11:00–12:00, and stays. Bo books 1 in Shaft, blocking, for 12:00–14:00, and doesn't check in. At 12:05 the director changes Annex to be entered from Shaft.
   - Right answer: a refusal that names Ann's crew. NOTES.md says that a change is refused if it would shut a checked-in crew in, and that an expected crew holds its room. The same change is refused if her crew isn't overdue, and once it's made, so is any new blocking work in Shaft that starts now.
   - What it did: it saved the change, and said nothing of her crew. The diagram then showed Shaft as blocked, with 3 checked in beyond it. Bo's check-in is refused afterward, but that's no help if his crew went down without one.
2. **The form promises room that an overdue crew has taken.**
   - Input: Ann checks in 3 to Crypt for 11:00–12:00, and stays. At 12:05 Bo picks Crypt on the diagram, leaves the start at now, and enters a crew of 1.
   - Right answer: "This fits, and brings Shaft to its limit." Shaft allows 4, and work that starts now has to fit with the overdue crews too (rule 4).
   - What it did: "This fits. Shaft would have room for 3 more." With a crew of 2, the same form says that Shaft "already has 3, and this crew would make 5".
3. **On a phone, the timeline shows a load of 10 as 1.**
   - Input: on a later day, Ann books 5 in Annex for 08:00–10:00, and Bo books 5 in Stairs for 09:45–12:00. Open that day in Chromium, 390 pixels wide.
   - Right answer: the row for Stairs reads 5, 10, 5, or has no number where it can't fit. SPEC.md says that the app shows the load on each passage.
   - What it did: it reads 5, **1**, 5, with no sign that a digit is missing, though the 1 has the color for "At its limit". The text itself says 10, so this shows only in a picture.
4. **The trade of work that has begun can be changed.**
   - Input: Ann checks in 4 to Crypt for 11:00–17:00, as a survey. At 16:00 she presses "Change", picks Excavation, and saves.
   - Right answer: the trade stays. NOTES.md says "only its end and its description can change", and the logbook adds up hours by trade. README.md allows it, so if it's wanted, it's NOTES.md that's wrong.
   - What it did: it saved the whole booking as excavation, the five hours that had gone by included.
5. **A sample's spaces are drawn on days before they were listed.**
   - Input: the director loads the sample on 1 March, and opens Tomb of Nebseny for 20 February.
   - Right answer: "No spaces yet". NOTES.md says that a space "isn't drawn on the days before" it was listed.
   - What it did: it drew all 11 spaces, open, as in "0 of 16".

### For the owner to decide
I saw each of these. None breaks a written rule, but each could hurt someone.
1. **Should crews keep their places on the first screen?** Three crews are expected, and a deputy is about to press "Check in" for Bo's, the second. The third checks in from elsewhere, and jumps to the top. A press 0.2 s later checked in **Ann's** crew, with no question or message. That can't be undone, and Bo's crew is still only expected.
2. **Should "Repeat" know work that a check-out has shortened?** Ann repeats 2 in Annex, 11:00–13:00, on 12 days. She checks out at 12:50, opens "Repeat" again, and finds every day free. "Tick all but Fridays" books 11:00–12:50 on top of her own copies, so she holds 4 places on each day, and has 12 bookings to cancel one at a time.
3. **Should a screen that's cut off say how old it is?** After 75 minutes offline, the first screen said "12:14 in Egypt" and "3 inside now", when 5 were. Its one message, which can be dismissed, was "This page couldn't be brought up to date". Ann's crew was marked "Overdue" there, but the week that was also open gave no warning.
4. **Should a half-filled booking remember its day?** One that's begun for 10 January comes back in the form for 13 January, ready to book there, and nothing says which day it was for. "Cancel" on that form erases it.
5. **Should the logbook's search keep a name together?** With 3.0 person-hours in "Chamber 2" and 1.0 in "Chamber 5", a search for "Chamber 2" totals 4.0, since the 2 matches the year. The "Space" filter does go by the whole name.
6. **Should the diagram tell long names apart?** On a wide screen, "Sarcophagus chamber side room A" and "… room B" are both drawn as "Sarcophagus chamber side r…".
7. **Should notices be folded away, or dismissed together?** A leader gets one for each check-in or check-out that a deputy records, and they stand above every screen until each is dismissed. Four of them, with the overdue warning, filled a phone's first screen.
