// Puts a booking form's verdict into words, and offers what would fit instead.
import editing { Draft }
import icons { Icon }
import ../../share/alternatives { alternatives }
import ../../share/obstacles { Bottleneck, bottleneck }
import ../../share/overdue { overdue_beyond, with_overdue }
import ../../share/safety { booked_load }
import ../../share/site_time { SiteTime, clock, hours_of }
import ../../share/timing { earliest_start }
import ../../share/wording
import ../../share/work { Work }
import ../../src/calendar { Day }
import ./site_clock
import ./trial { Verdict }

// A verdict that isn't about the fit interrupts a screen reader, and the others wait their turn.
pub view VerdictNote(day: Day, verdict: Verdict) {
  if verdict is :too_far_ahead | :own_crew_is_overdue | :already_ended(_) | :checks_the_crew_out {
    <div class="verdict" role="alert"><Sentence day={day} verdict={verdict}/></div>
  } else {
    <div class="stack verdict" role="status"><Sentence day={day} verdict={verdict}/></div>
  }
}

view Sentence(day: Day, verdict: Verdict) {
  words = in_words(day, verdict, site_clock.now) else return

  <p class="alert {tone_of(verdict)}">
    match verdict {
      :fits(_) => <Icon name={icons.circle_check}/>
      :refused_by_schedule(_, _) | :refused_for_overdue_crew(_, _) => <Icon name={icons.octagon_x}/>
      else => {}
    }
    {words}
  </p>
}

fn tone_of(verdict: Verdict) -> Literal {
  if verdict is :fits(_) { "success" } else if verdict.may_be_sent() { "warning" } else { "danger" }
}

fn in_words(day: Day, verdict: Verdict, now: SiteTime) -> Text? {
  plan = day.schedule.plan
  match verdict {
    :too_far_ahead => wording.too_far_ahead(now)
    :own_crew_is_overdue => wording.overdue_refusal
    :already_ended(at) => "This booking ended at {clock(at)}, so it can't be changed. If the crew is still inside, book again now."
    :checks_the_crew_out => "This ends the work now, so saving it checks the crew out."
    :incomplete => none
    :too_late => wording.too_late(now)
    :refused_by_schedule(work, obstacle) => wording.explain(plan, work, obstacle)
    :refused_for_overdue_crew(work, obstacle) =>
      wording.explain_now(plan, work, obstacle, day.inside, now)
    :allowed_despite_overdue_crew(work, obstacle) => {
      clash = wording.explain_now(plan, work, obstacle, day.inside, now)
      "This can be saved, since it's already booked. {clash}"
    }
    :fits(work) => room_left(day, work, now)
  }
}

// The space whose room the form states.
fn tightest_space(day: Day, work: Work, now: SiteTime) -> Bottleneck? {
  // Whoever is told of room for work that starts now finds that much free, all the way out.
  claim if result is some(tightest)
      and day.date == now.date
      and day.schedule.since <= work.from == now.minute {
    every id in day.schedule.plan.way_out(work.space_id) {
      tightest.room() <= free_now(day, id, now)
    }
  }

  if work.from != now.minute { return bottleneck(day.schedule, work) }
  bottleneck(with_overdue(day.schedule, day.date, day.inside, now), work)
}

// A space's limit, less whoever is booked in it or beyond it now, or is there past their end.
spec fn free_now(day: Day, id: Str, now: SiteTime) -> Int {
  plan = day.schedule.plan
  plan.limit_of(id)
    - booked_load(plan, day.schedule.bookings, id, now.minute)
    - overdue_beyond(plan, day.inside, id, now)
}

fn room_left(day: Day, work: Work, now: SiteTime) -> Text {
  tightest = tightest_space(day, work, now) else return "This fits."
  name = wording.space_name(day.schedule.plan, tightest.space_id)
  spare = tightest.room() - work.crew
  if spare == 0 { return "This fits, and brings {name} to its limit." }
  "This fits. {name} would have room for {spare} more."
}

// If the work doesn't fit, these buttons change it to something that does.
pub view Offers(day: Day, verdict: Verdict, edit draft: Draft<Work>) {
  work = refused_work(verdict) else return
  earliest = min(work.from, earliest_start(day.schedule, day.date, site_clock.now))
  offers =
    alternatives(with_overdue(day.schedule, day.date, day.inside, site_clock.now), work, earliest)

  <div class="row offers">
    <small class="muted">
      if offers.is_empty() { "No other time in the working day fits." } else { "These would fit:" }
    </small>
    for offer in offers key (offer.from, offer.crew) {
      <button
        type="button"
        class="small"
        on.click={
          @draft.from.set(offer.from)
          @draft.to.set(offer.to)
          @draft.crew.set(offer.crew)
        }
      >
        if offer.crew == work.crew { {hours_of(offer)} } else { "A crew of {offer.crew}" }
      </button>
    }
  </div>
}

fn refused_work(verdict: Verdict) -> Work? {
  if verdict is :refused_by_schedule(work, _) | :refused_for_overdue_crew(work, _) { return work }
  none
}
