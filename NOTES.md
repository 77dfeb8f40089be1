# Notes

## Open questions
- **What if a crew stays late?** The calendar knows what was booked, and not who is really underground. A crew that needs longer has to extend its booking before that ends. From that minute, others can book blocking work on its way out. The alternative is to count a crew as inside until someone says that it's out.
- **What if the clock goes back, and the work that comes again doesn't fit the newer plan?** Saving a space is then refused too, and names that booking. The director can undo one change to make it fit, but not two, and can't bring back a removed space. The plan and that day's work then stay as they are until the booking has passed again. The alternative is to let a director cancel work on such a day.

## Rules that always hold
1. A crew counts against its own space and every space between that and the entrance.
2. No limit is ever exceeded, by a booking or by a change to the tomb's plan.
3. Nobody is shut in: no crew is ever beyond another crew's blocking work, whichever booked first, and even if both book at once.
4. A request that breaks neither rule isn't held up by them, and one that does is told which space prevents it.
5. Every space has a way out.
6. Today and every later day follow the tomb's current plan.
7. Time that a crew has already spent inside is never added to, changed or erased, unless it's in a sample tomb that a director removes. Finished work keeps its description, and a day that's over keeps its plan. No change to a plan alters the load or the limit that's shown for a minute that has gone by.
8. Only a director changes a tomb or its plan.
9. Nobody books in someone else's name, or changes their booking. A deputy or a director may only cancel it or end it early.
10. Only the mission's people see anything. Only deputies and directors see email addresses, and a notice is read only by the person that it's for.
11. Removing a tomb never erases someone else's crew while it's inside, or their work without telling them.

## Other rules
- A **member** sees every tomb and booking, and books, changes, repeats, ends and cancels their own work. Each booking says whether it's conservation, survey or excavation, so one person can lead any of them.
- A **deputy** also invites and disables members, enables them again even if a director disabled them, and cancels or ends anyone's booking. Its leader gets a notice.
- A **director** also lists the tombs and their spaces, and gives out roles.
- Nobody can take a name that someone else has, whatever its case or spacing. A new name shows on all of that person's work, even in the logbook. A director who's added by the settings is "Director", or "Director 2" if that's taken.
- Nobody joins without an invitation, since the calendar shows when a tomb is empty.
- Every time is Egypt's, by the server's clock, wherever the reader is and whatever their device says. A booking lies within one day.
- A booking includes the time to get in and out, so one may begin at the minute when another ends.
- Blocking work shuts in only the crews beyond its space, and keeps nobody out of that space itself. Work that blocks a chamber's own door should be booked in the passage that leads to it.
- A limit can't drop below what's booked. The change is refused, names a booking that's in the way, and cancels nothing.
- Work can be canceled in its first minute, though it already shows "Inside now". The logbook then gets no line.
- When Egypt's clocks go back, the hour that comes twice means the first, and the calendar then stays at 23:59 until the day really ends. So work that's booked until 24:00 lasts through both, and a crew that goes in during the second is booked from 23:59.
- When Egypt's clocks go forward, the hour from 00:00 can be booked beforehand, but it passes at once.
- The calendar believes the server's clock, so if that's set back, finished work can be changed again. If it's set back to before a change to the plan, no work can be added to the minutes before that change.
- If the clock goes back past midnight after a change to the plan, the days that come again show their old plan. Saving work on one is refused, in words that say that the clock has gone back, until a director saves any space, which puts the current plan in force from that minute. Until then the tomb can't be renamed either, if one of those days has work. A day's only booking can still be canceled.
- A change to a plan is in force from the minute when it's saved. Every load is counted by the plan that was in force at its minute, and set against that plan's limit. A figure for a stretch of time is its highest load, against the limit at the last minute when the load was that high.
- A day is drawn with the spaces, the arrangement and the names of its latest plan, so a space that was removed that day isn't drawn. Its screen says when the plan last changed. The timeline lists each limit that a space had that day, and a booking's "Way in" is the one at its last minute.
- A space shows as closed for the minutes before it was listed, and isn't drawn on the days before that.
- A week runs from Saturday to Friday, the day of rest. Work can still be booked on a Friday.
- Work can be booked in a shaft, on stairs or in a passage, as well as in a chamber.
- Two bookings are two crews, even if one person leads both.
- Work can be repeated on up to 14 later days at a time. If one of them doesn't fit, none is booked. Each copy is then a booking of its own. It isn't repeated on a day where its leader already has the very same work.
- Work can be booked or repeated up to 365 days after today, that day included. A later date is refused with the last that's allowed, and the form says so before it's sent. A booking that's already saved beyond that stays, and can be changed or canceled.
- One person can lead at most 2,000 bookings from today on, in all the tombs together.
- A start that passed up to 15 minutes ago becomes now. Once a crew is inside, only its end and its description can change.
- A booking or a change that's left half filled in stays on that device, for that account, until it's saved, canceled or discarded.
- When a request is prevented, other times are offered between 06:00 and 18:00, or as early or late as the request was.
- The logbook lists work once its booked time is over, and its totals follow the search and the filters. A canceled booking leaves no line, and a space has the name that it had when the day ended. Its person-hours are real ones, even on a night when the clocks change.
- A director of a mission with no tombs can load two samples, and remove them later with all their work. Any other tomb can be removed only if it has no bookings.
- A sample isn't removed while a crew that anyone else leads is inside, even in its first minute, and the refusal names that leader and the space. The director is first told how many of other people's bookings will go, finished ones included, and has to be asked again if that number changes. Each of those leaders gets one notice, which names the tomb and who removed it.
- A space can be removed once nothing is entered from it, and it has no work today or later.
- Disabling someone leaves their bookings in place, for a deputy to cancel.
- A limit of 0 closes a space and everything beyond it.
- A tomb may have several entrances, but each space is entered from just one place.
