// Decides what a booking form says of the work that's in it, by the same rules as the server.
import editing { Draft }
import ../../share/obstacles { Obstacle, obstacle_to }
import ../../share/overdue { obstacle_to_starting, starts_anew }
import ../../share/site_time { SiteTime }
import ../../share/timing { last_date, timely }
import ../../share/work { Minute, Work }
import ../../src/calendar { Day, Entry }
import ./crew_card { is_overdue, stage_of }

pub type Verdict =
  // These come first, whether or not the work would fit.
  | too_far_ahead
  | own_crew_is_overdue
  | already_ended(at: Minute)
  | checks_the_crew_out
  // There's no work to try.
  | incomplete
  | too_late
  // It doesn't fit the day's plan and bookings.
  | refused_by_schedule(Work, Obstacle)
  // It fits those, but starts now, with an overdue crew in its way.
  | refused_for_overdue_crew(Work, Obstacle)
  // The same, but it takes no room that it hadn't booked already, so it may be saved.
  | allowed_despite_overdue_crew(Work, Obstacle)
  | fits(Work)

// Work that's incomplete or too late can still be sent, and the form then shows what's wrong.
pub table Verdict.may_be_sent(self) -> Bool {
  :too_far_ahead or :own_crew_is_overdue or :already_ended(_)   => false
  :refused_by_schedule(_, _) or :refused_for_overdue_crew(_, _) => false
  :incomplete or :too_late                                      => true
  :checks_the_crew_out or :allowed_despite_overdue_crew(_, _) or :fits(_) => true
}

// `work` is what would be saved, which the preview draws whatever the verdict.
pub data Trial { work: Work?, verdict: Verdict }

// `changing` is the booking that the form changes, which `day` leaves out, or none for a new one.
pub fn Trial.new(day: Day, draft: Draft<Work>, now: SiteTime, changing: Entry? = none) -> Trial {
  work = as_it_would_be_saved(day, draft, now, changing)
  Trial { work, verdict: judge(day, draft, work, now, changing) }
}

fn judge(day: Day, draft: Draft<Work>, tried: Work?, now: SiteTime, changing: Entry?) -> Verdict {
  if changing is some(entry) {
    if is_overdue(entry, now) { return :own_crew_is_overdue }
    if stage_of(entry, now) is :finished { return :already_ended(entry.work.to) }
    if entry.attendance is :checked_in(_) and draft.to.value() == now.elapsed(day.date) {
      return :checks_the_crew_out
    }
  } else if day.date > last_date(now) {
    return :too_far_ahead
  }

  work = tried else return if wanted(draft) is none { :incomplete } else { :too_late }
  if obstacle_to(day.schedule, work) is some(obstacle) {
    return :refused_by_schedule(work, obstacle)
  }

  obstacle =
    obstacle_to_starting(day.schedule, day.date, day.inside, work, now) else return :fits(work)
  if changing is some(entry) and not starts_anew(entry.work, work) {
    return :allowed_despite_overdue_crew(work, obstacle)
  }

  :refused_for_overdue_crew(work, obstacle)
}

// Work that has begun keeps its start, though that has passed.
fn as_it_would_be_saved(day: Day, draft: Draft<Work>, now: SiteTime, changing: Entry?) -> Work? {
  asked = try wanted(draft)
  if changing is some(entry) and stage_of(entry, now) is not :upcoming { return asked }
  timely(day.schedule, day.date, asked, now)
}

// What the fields ask for so far. It can be tried before it has been described.
fn wanted(draft: Draft<Work>) -> Work? {
  (from, to) = (try draft.from.value(), try draft.to.value())
  if from >= to { return none }
  Work {
    space_id: try draft.space_id.value(),
    from,
    to,
    crew: try draft.crew.value(),
    blocks: try draft.blocks.value(),
    trade: try draft.trade.value(),
    purpose: draft.purpose.value() else "New work",
  }
}
