# Notes

## Open questions
None.

## Rules that always hold
1. A crew counts against its own space and every space between that and the entrance.
2. No limit is ever exceeded, by a booking or by a change to the tomb's plan.
3. Nobody is shut in: no crew is ever beyond another crew's blocking work, whichever booked first, and even if both book at once.
4. A request that breaks neither rule isn't held up by them, and one that does is told which space prevents it. Work that starts now has to fit with the overdue crews too.
5. Every space has a way out.
6. Today and every later day follow the tomb's current plan.
7. Time that a crew has already spent inside is never added to, changed or erased, unless it's in a sample tomb that a director removes. Finished work keeps its description, and a day that's over keeps its plan. No change to a plan alters the load or the limit that's shown for a minute that has gone by.
8. Only a director changes a tomb or its plan.
9. Nobody books in someone else's name, or changes their booking. A deputy or a director may only cancel it, end it early, check its crew in or out, or add latecomers to it.
10. Only the mission's people see anything. Only deputies and directors see email addresses, and a notice is read only by the person that it's for.
11. Removing a tomb never erases someone else's crew while it's inside, or their work without telling them. No tomb is removed while anyone is checked in.
12. The people who are checked in never exceed a limit, and no checked-in crew is beyond another's blocking work, even if both check in at once. Latecomers count as checked in.
13. A crew stays checked in until someone checks it out. Its recorded times, head count and additions never change, though they go with a sample that's removed.
14. A crew never has more people inside than it booked, even if two people add to it at once.
15. Person-hours count each person from the minute when they went in, and no earlier.
16. A crew is never checked out by someone whose screen showed that it hadn't checked in.
17. No change to the plan puts an overdue crew behind blocking work that's under way.
18. For work that starts now, the form never overstates the room.

## Other rules
- A **member** sees every tomb and booking, and books, changes, repeats, ends and cancels their own work, checks its crew in and out, and adds its latecomers. Each booking says whether it's conservation, survey or excavation, so one person can lead any of them.
- A **deputy** also invites and disables members, enables them again even if a director disabled them, cancels or ends anyone's booking, checks anyone's crew in or out, and adds its latecomers. Its leader gets a notice.
- A **director** also lists the tombs and their spaces, and gives out roles.
- Nobody can take a name that someone else has, whatever its case or spacing. A new name shows on all of that person's work, even in the logbook. A director who's added by the settings is "Director", or "Director 2" if that's taken.
- On every screen, refusals and notices included, a name or a description reads in its own direction, which is that of its first letter, and moves nothing around it. Saved names, the search and the download have it just as it was typed.
- Nobody joins without an invitation, since the calendar shows when a tomb is empty.
- Every time is Egypt's, by the server's clock, wherever the reader is and whatever their device says. A booking lies within one day.
- A booking includes the time to get in and out, so one may begin at the minute when another ends.
- Blocking work shuts in only the crews beyond its space, and keeps nobody out of that space itself. Work that blocks a chamber's own door should be booked in the passage that leads to it.
- A limit can't drop below what's booked. The change is refused, names a booking that's in the way, and cancels nothing.
- Work can be canceled in its first minute, though it already shows "Expected", unless it has checked in. The logbook then gets no line.
- When Egypt's clocks go back, the hour that comes twice means the first, and the calendar then stays at 23:59 until the day really ends. So work that's booked until 24:00 lasts through both, and a crew that goes in during the second is booked from 23:59.
- When Egypt's clocks go forward, the hour from 00:00 can be booked beforehand, but it passes at once.
- The calendar believes the server's clock, so if that's set back, finished work can be changed again. If it's set back to before a change to the plan, no work can be added to the minutes before that change.
- If the clock goes back past midnight after a change to the plan, the days that come again show their old plan. Saving work on one is refused, in words that say that the clock has gone back, until a director saves any space, which puts the current plan in force from that minute. Until then the tomb can't be renamed either, if one of those days has work. A day's only booking can still be canceled, and crews can still check in and out.
- If the work that comes again doesn't fit the newer plan, saving a space is refused too, and names that booking. Unless undoing one change makes it fit, the director waits for that booking to pass.
- A change to a plan is in force from the minute when it's saved. Every load is counted by the plan that was in force at its minute, and set against that plan's limit. A figure for a stretch of time is its highest load, against the limit at the last minute when the load was that high.
- A day is drawn with the spaces, the arrangement and the names of its latest plan, so a space that was removed that day isn't drawn. Its screen says when the plan last changed. The timeline lists each limit that a space had that day, and a booking's "Way in" is the one at its last minute.
- At any width, each number on the timeline is shown whole or not at all, and a stretch with no room for its number keeps its color. So a bar cuts a description that has a number only between words, the timeline never scrolls sideways, and on a small phone a long day has every other hour numbered.
- A space shows as closed for the minutes before it was listed, and isn't drawn on the days before that. A sample's spaces may be drawn on days before it was loaded.
- A week runs from Saturday to Friday, the day of rest. Work can still be booked on a Friday.
- Work can be booked in a shaft, on stairs or in a passage, as well as in a chamber.
- Two bookings are two crews, even if one person leads both.
- Work can be repeated on up to 14 later days at a time. If one of them doesn't fit, none is booked. Each copy is then a booking of its own. It isn't repeated on a day where its leader already has the very same work.
- Work can be booked or repeated up to 365 days after today, that day included. A later date is refused with the last that's allowed, and the form says so before it's sent. A booking that's already saved beyond that stays, and can be changed or canceled.
- One person can lead at most 2,000 bookings from today on, in all the tombs together.
- A start that passed up to 15 minutes ago becomes now. Once work is past its first minute, or has checked in, only its end, its description and its trade can change, until it's finished. A corrected trade goes for the whole booking.
- A booking or a change that's left half filled in stays on that device, for that account, until it's saved, canceled or discarded.
- When a request is prevented, other times are offered between 06:00 and 18:00, or as early or late as the request was.
- The logbook lists a crew that checked in once it's out, and other work once its booked time is over. Its totals follow the search and the filters. A canceled booking leaves no line, and a space has the name that it had when the day ended. Its person-hours are real ones, even on a night when the clocks change.
- A director of a mission with no tombs can load two samples, and remove them later with all their work. Any other tomb can be removed only if it has no bookings.
- A sample isn't removed while a crew that anyone else leads is booked to be inside, checked in or not, even in its first minute, and the refusal names that leader and the space. The director is first told how many of other people's bookings will go, finished ones included, and has to be asked again if that number changes. Each of those leaders gets one notice, which names the tomb and who removed it.
- A space can be removed once nothing is entered from it, no crew is checked in there, and it has no work today or later.
- Disabling someone leaves their bookings in place, for a deputy to cancel, and their crews checked in.
- A limit of 0 closes a space and everything beyond it.
- A tomb may have several entrances, but each space is entered from just one place.

### Checking in and out
- A crew checks in once, from its booked start until just before its end, with a head count from 1 to its booked size. It can't be canceled after that.
- A check-in is refused if, among the crews that are checked in, it would exceed a limit, shut a crew in or be shut in. The refusal names the space, and the leader of one overdue crew that's in the way. The booking stays.
- Checking out always works, and finishes the work. It frees whatever time is left, apart from the booking's first minute. Changing a checked-in crew's end to this very minute checks it out too.
- "End now", or a change of the end to this minute, is refused if its screen didn't show the crew as checked in, and the crew is checked in when it arrives. The refusal says so, nothing changes, and no notice is sent.
- A crew that's still checked in at its booked end is overdue until it's checked out. Its booking can't be changed at all by then, and stays under "Your work".
- Every screen warns of each overdue crew, with its tomb, space, leader and number of people inside, and when it was due out. The screen for an unknown address is the exception.
- Work can be booked or moved to start now only if it fits, at this minute, with the overdue crews' people added to the bookings. Work that already starts now counts as moved if it changes its space, grows or begins to block. Later work and existing bookings aren't held up.
- For work that starts now, the space and the room that the form states allow for overdue crews too. If a booking that already starts now doesn't fit with them, its form says what's in the way and states no room, though it can still be saved. For work that starts later or began earlier, the form goes by the bookings alone.
- A change to the plan is refused, naming a crew, if it would remove a checked-in crew's space, shut that crew in, or put checked-in people over a limit.
- A change to the plan is also judged at this minute, with the overdue crews' people added to the bookings. It's refused if a crew would be beyond blocking work that it wasn't beyond before, or a space would be over its limit by more than before. The refusal names the space, and the leader of one overdue crew that's involved. A clash that's already there holds up no change that leaves it no worse, and later work isn't set against overdue crews.
- "Inside now" counts only people who are checked in. Work that's under way and hasn't checked in is "Expected", and holds its room. A crew holds all the room that it booked, even if fewer check in.
- The diagram, the timeline and the week show booked loads. Today's diagram also tags each space that has people checked in at or beyond it now, whichever time it's showing, and marks an overdue crew's own space.
- A crew's line in the logbook is under its booking's date, with its head count, its times in and out, who recorded each, and its minutes overdue. Its person-hours go by that count, its latecomers and their times, in whole minutes. Other finished work is "Not checked in", counts as booked, and can be filtered out.
- If the server's clock has been set back to before the last of a crew went in, its time out, or the time of its next addition, is recorded as that last time in.

### Latecomers
- While a crew is checked in with fewer people than it booked, "Add people" shows beside "Check out", until just before the booked end. It asks how many, from 1 up to the number that's missing, and can be used more than once.
- Latecomers are part of the crew from that minute, wherever its people inside are counted, and are checked out with it. The booking's size and the booked loads don't change.
- An addition is refused if it would put the checked-in people over a limit, as it can when an overdue crew has taken the room (rule 12). The refusal names the space and that crew's leader, as a check-in's does.
- A checked-in crew that's short reads "3 of 4 people" in the day's list, under "Your work" and on the first screen, even once it's overdue. Once it's out, the day's list gives its booked size again.
- The logbook's head count and time in are those of the check-in. "Joined later" lists each addition in order, as in "2 at 11:30 by Ann", and is the download's last column, with semicolons between additions.
