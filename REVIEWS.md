# Reviews

## 8 January 2027, at e450757
Three bugs, all on the page. I found no way to exceed a limit, shut in a crew that's booked or checked in, or get wrong person-hours.

**Tried on the built server:** strangers, a member on someone else's crew, a deputy against a director's account, odd head counts, 20 additions at once, and an addition repeated across a crash. With 130 spaces and 14,600 bookings, a change of plan took 0.9 s, and each screen opened in under half a second.

**Tried in scenes and Chromium:** outages and lost replies, stale screens and edits, half-filled forms, the years 0 and 9999, the hour that comes twice, a clock that's set back, and names with Arabic, quotes, formulas and line breaks, on screen and in the download.

The cases use the tests' small tomb, from 11:00 on Monday 1 March 2027, unless they say otherwise.

### Bugs
1. **Arabic names scramble the overdue warning.**
   - Input: name the tomb "مقبرة سنفر", Crypt "غرفة الدفن" and Ann "أحمد علي". That leader has 3 people in Crypt for 11:00–12:00. Look at the first screen in Chromium at 12:05.
   - Right answer: it reads, from left to right, "Overdue in TOMB: LEADER's crew in SPACE, 3 people". The warning has to say who is where and how many, and these are ordinary names in Egypt.
   - What it did: it's drawn as "Overdue in LEADER :TOMB's crew in 3 ,SPACE people". The leader and the tomb change places, and the number is parted from "people". The "Repeat" dialog for that booking is drawn as "4 people in 12:00–11:00 ,SPACE", with its hours reversed. The text itself is in order, so this shows only in a picture.
2. **On a slow connection, a typed date lands in the wrong year.**
   - Input: on the built server, in Chromium with 400 ms of latency, open a tomb's day for 1 February 2027. Type 01052028 into "Date" (month, day, year), at four keys a second.
   - Right answer: 5 January 2028, which is what it opens with no latency.
   - What it did: the field lost digits and read 0028, while the screen showed 5 January **2027**. On leaving the field, that became 2027 too, with no message. The logbook's "First day" does the same: 11152025, typed over 10 October 2026, gave the logbook from 15 November **2026**. Both happened in each of four tries, at 300 to 600 ms.
3. **The not-found screen has no overdue warning.**
   - Input: Ann checks in 3 to Crypt for 11:00–12:00. At 12:01 Bo, who's signed in, opens /nowhere.
   - Right answer: the warning, since NOTES.md says "Every screen warns of each overdue crew". The screens for a removed tomb and a forbidden address do show it.
   - What it did: "There's nothing at this address.", and no warning.

### For the owner to decide
I saw each of these. They're deliberate or already known, but could hurt someone.
1. **Should "End now" check out a crew that its screen still shows as "Expected"?** A deputy has Ann's booking open, and loses the connection. Ann checks 3 in to Crypt at 11:20. At 11:25 the deputy ends what looks like a no-show, and the connection comes back. Her crew is checked out, and the deputy isn't told that it had gone in. Bo then books blocking work in Shaft and checks in. No overdue warning will come, and Ann's notice waits for her to come up. A request that's slow by a moment does the same.
2. **Should later work be warned of an overdue crew?** At 12:14, with Ann overdue in Crypt, blocking Shaft now is refused. But the form offers 12:15, says "This fits", and books it. Only the check-in would be refused, so a crew that skips that shuts her in.
3. **Should anything warn of a crew that never checked in?** If it went down anyway, it stops counting at its booked end, with no warning. If it never came, the logbook still counts its hours, unless "Not checked in" is filtered out.
4. **Should blocking work keep other crews out of its own space?** Bo can block Shaft, and check in, while Ann's crew is working in Shaft.
5. **Should an addition be correctable?** With two missing, Ann and a deputy each record the same latecomer. The crew then has 4 inside for 3, and the logbook keeps that for good.
6. **Should a later addition ever be taken for a repeat?** Ann adds 1, and the replies to her writes are lost for 50 seconds, though her screen keeps updating. She sees that it was saved, and closes the dialog. Half an hour later she adds another 1. The page says "That was the same as your earlier try, so it's been saved only once", and the overdue warning later says 2 people for 3. After a full outage, or a reload, it's counted rightly.
7. **Should the logbook give real times in the hour that comes twice?** On 28 October 2027, a check-in at the second 23:10, an addition at 23:30 and a check-out at 23:50 all read 23:59. The person-hours are right.
8. **Should a clock that's set back be trusted?** After one went from 14:00 to 11:30, an overdue crew's warning went, and work that was already in the logbook could be canceled, which erased its line.
9. **Should names that only look alike be refused?** Bo can call himself "аnn", with a Cyrillic а, and then can't be told from Ann in warnings or the logbook.

### A gap in the checks
`State.rules` accepts a change that saves an exact second copy of a crew that's already checked in, even from a member who doesn't lead it. A crew of 2 would then count as 4. No request does this today, so it isn't a bug, but README.md had it as proved of any later one.
