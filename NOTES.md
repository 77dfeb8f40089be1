# Notes

## Open questions
None.

## Rules that always hold
1. A crew counts against its own space and every space between that and the entrance, and every space has a way out.
2. No limit is ever exceeded, either by what's booked or by the people who are checked in, latecomers included.
3. Nobody is shut in: no booked crew is beyond another's blocking work, whichever booked first, and the same goes among the crews that are checked in. This and rule 2 hold through any change to the plan, and even if requests arrive at once.
4. A request that breaks neither rule 2 nor rule 3 isn't held up by them, and one that does is told which space prevents it.
5. An overdue crew still counts at this minute. Work that starts now has to fit with it, the form never overstates the room for such work, and no change to the plan puts it behind blocking work that's under way.
6. A crew stays checked in until someone checks it out, and that's never someone whose screen showed that it hadn't checked in.
7. A crew never has more people inside than it booked, even if two people add to it at once.
8. Person-hours count each person from the minute when they went in, and no earlier.
9. Today and every later day follow the tomb's current plan.
10. The past is never added to, changed or erased, unless it's in a sample tomb that a director removes. That covers time that's been spent inside, the description of finished work, a crew's recorded times, head count and additions, the plan of a day that's over, and the load and the limit that are shown for each minute that has gone by.
11. No tomb is removed while anyone is checked in or someone else's crew is booked to be inside, or without telling everyone else who loses work with it.
12. Only a director changes a tomb or its plan.
13. Nobody books in someone else's name, or changes their booking. A deputy or a director may only cancel it, end it early, check its crew in or out, or add latecomers to it, and its leader then gets a notice.
14. Only the mission's people see anything. Only deputies and directors see email addresses, and a notice is read only by the person that it's for.

## Other rules

### People
- Everyone sees every tomb and booking, and can lead work of any trade.
- A deputy invites and disables members, and enables them again even if a director disabled them. A director also gives out roles.
- Disabling someone leaves their bookings in place, for a deputy to cancel, and their crews checked in.
- Nobody can take a name that someone else has, whatever its case or spacing. A new name shows on all of that person's work, even in the logbook. A director who's added by the settings is "Director", or "Director 2" if that's taken.
- On every screen, refusals and notices included, a name or a description reads in its own direction, which is that of its first letter, and moves nothing around it. It's saved, searched and downloaded just as it was typed.

### Tombs and plans
- A tomb may have several entrances, but each space is entered from just one place.
- A limit of 0 closes a space and everything beyond it.
- A change to a plan is in force from the minute when it's saved. If a booking or a checked-in crew would no longer fit, the change is refused, names one that's in the way, and cancels nothing.
- A space can be removed once nothing is entered from it, no crew is checked in there, and it has no work today or later.
- A director of a mission with no tombs can load two samples, and remove them later with all their work. Any other tomb can be removed only if it has no bookings.
- Someone else's crew holds up a sample's removal from its first booked minute, and the refusal names its leader and its space. The director is first told how many of other people's bookings will go, finished ones included, and has to be asked again if that number changes. Each of those leaders gets one notice, which names the tomb and who removed it.

### Booking
- Work can be booked in a shaft, on stairs or in a passage, as well as in a chamber.
- A booking lies within one day. It includes the time to get in and out, so one may begin at the minute when another ends.
- Two bookings are two crews, even if one person leads both.
- Blocking work shuts in only the crews beyond its space, and keeps nobody out of that space itself. Work that blocks a chamber's own door should be booked in the passage that leads to it.
- A start that passed up to 15 minutes ago becomes now.
- Work can be booked or repeated up to 365 days after today, that day included. A later date is refused with the last that's allowed, and the form says so before it's sent. A booking that's further ahead than that can be changed or canceled.
- One person can lead at most 2,000 bookings from today on, in all the tombs together.
- When a request is prevented, other times are offered between 06:00 and 18:00, or as early or late as the request was.
- Work can be repeated on up to 14 later days at a time. If one of them doesn't fit, none is booked. Each copy is then a booking of its own. It isn't repeated on a day where its leader already has the very same work.
- Work has begun once it's past its first minute, or has checked in. Until then it can be canceled, even if it already shows "Expected". After that, only its end, its description and its trade can change, until it's finished. A corrected trade goes for the whole booking.
- A booking or a change that's left half filled in stays on that device, for that account, until it's saved, canceled or discarded.

### Checking in and out
- A crew checks in once, from its booked start until just before its end, with a head count from 1 to its booked size. Until it does, it's "Expected". It holds all the room that it booked, however few check in.
- While a crew is checked in with fewer people than it booked, "Add people" shows beside "Check out", until just before the booked end. It asks how many, from 1 up to the number that's missing, and can be used more than once. Latecomers are part of the crew from that minute, and are checked out with it.
- A check-in or an addition that would break rule 2 or 3 is refused, and the booking stays. The refusal names the space, and the leader of one overdue crew that's in the way.
- Checking out always works, and finishes the work. It frees whatever time is left, apart from the booking's first minute. Changing a checked-in crew's end to this very minute checks it out too.
- If a screen has missed a crew's check-in, its "End now", or its change of the end to this minute, is refused in words that say so. Nothing changes, and no notice is sent.

### Overdue crews
- A crew that's still checked in at its booked end is overdue until it's checked out. Its booking can't be changed at all by then, and stays under "Your work".
- The warning gives each overdue crew's tomb, space, leader and number of people inside, and when it was due out.
- Work is set against overdue crews only when it's booked or moved to start now. Their people are then added to the bookings, at this minute alone. Work that already starts now counts as moved if it changes its space, grows or begins to block.
- If a booking that already starts now doesn't fit with them, its form says what's in the way and states no room, though it can still be saved. For work that starts later or began earlier, the form goes by the bookings alone.
- A change to the plan is also judged at this minute, with their people added to the bookings. It's refused if a crew would be beyond blocking work that it wasn't beyond before, or a space would be over its limit by more than before. The refusal names the space, and the leader of one overdue crew that's involved.

### What the screens show
- The diagram, the timeline and the week show booked loads, each by the plan that was in force at its minute. A figure for a stretch of time is its highest load, against the limit at the last minute when the load was that high.
- "Inside now" counts only people who are checked in. Today's diagram tags each space that has any at or beyond it now, whichever time it's showing, and marks an overdue crew's own space.
- A checked-in crew that's short reads "3 of 4 people" in the day's list, under "Your work" and on the first screen, even once it's overdue. Once it's out, the day's list gives its booked size again.
- A day is drawn with the spaces, the arrangement and the names of its latest plan, so a space that was removed that day isn't drawn. Its screen says when the plan last changed. The timeline lists each limit that a space had that day, and a booking's "Way in" is the one at its last minute.
- A space shows as closed for the minutes before it was listed, and isn't drawn on the days before that. A sample's spaces may be drawn on days before it was loaded.
- At any width, each number on the timeline is shown whole or not at all, and a stretch with no room for its number keeps its color. So a bar cuts a description that has a number only between words, the timeline never scrolls sideways, and on a small phone a long day has every other hour numbered.
- A week runs from Saturday to Friday, the day of rest. Work can still be booked on a Friday.

### The logbook
- It lists a crew that checked in once it's out, and other work once its booked time is over. Each line is under its booking's date, and its space has the name that it had when that day ended. A canceled booking leaves no line.
- A crew's line has the head count and the time of its check-in, its time out, who recorded each, and its minutes overdue. "Joined later" lists each addition in order, as in "2 at 11:30 by Ann", and is the download's last column, with semicolons between additions.
- Other finished work is "Not checked in", counts as booked, and can be filtered out.
- Person-hours go by whole minutes, and are real ones even on a night when the clocks change. The totals follow the search and the filters.

### Clocks
- Every time is Egypt's, by the server's clock, wherever the reader is and whatever their device says.
- When Egypt's clocks go back, the hour that comes twice means the first, and the calendar then stays at 23:59 until the day really ends. So work that's booked until 24:00 lasts through both, and a crew that goes in during the second is booked from 23:59.
- When Egypt's clocks go forward, the hour from 00:00 can be booked beforehand, but it passes at once.
- The calendar believes the server's clock even if that's set back, so finished work can then be changed again. What else happens depends on what the clock has gone back past:
  - **A crew's last time in.** Its time out, or the time of its next addition, is recorded as that last time in.
  - **A change to the plan.** No work can be added to the minutes before that change.
  - **A change to the plan, and the midnight before it.** The days that come again show their old plan. Saving work on one is refused, in words that say that the clock has gone back, and so is renaming the tomb if one of them has work. A day's only booking can still be canceled, and crews can still check in and out. A director puts it right by saving any space, which puts the current plan in force from that minute. That's refused too, naming the booking, while work that comes again doesn't fit the newer plan. Unless undoing one change makes it fit, the director waits for that booking to pass.
