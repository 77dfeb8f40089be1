// Tries what's in a booking form against a day, by the same rules as the server.
import editing { Draft }
import icons { Icon }
import ../../share/alternatives { alternatives }
import ../../share/obstacles { Bottleneck, Obstacle, bottleneck, obstacle_to }
import ../../share/overdue { obstacle_to_starting, overdue_beyond, starts_anew, with_overdue }
import ../../share/safety { booked_load }
import ../../share/site_time { SiteTime, hours_of }
import ../../share/timing { earliest_start, timely }
import ../../share/wording
import ../../share/work { Work }
import ../../src/calendar { Day }
import ./site_clock

// Work that's `held_up` fits with the bookings, but not with a crew that's overdue. The same goes
// for work that `stands`, but that's already booked, and may be saved.
pub type Trial =
  | incomplete
  | too_late
  | fits(Work)
  | prevented(Work, Obstacle)
  | held_up(Work, Obstacle)
  | stands(Work, Obstacle)

// Work that `has_begun` keeps its start, though that has passed. `was` is what it's a change to.
pub fn Trial.new(
  day: Day,
  draft: Draft<Work>,
  now: SiteTime,
  was: Work? = none,
  has_begun: Bool = false,
) -> Trial {
  asked = wanted(draft) else return :incomplete
  work = (if has_begun { some(asked) } else { timely(day.schedule, day.date, asked, now) })
    else return :too_late
  if obstacle_to(day.schedule, work) is some(obstacle) { return :prevented(work, obstacle) }
  obstacle =
    obstacle_to_starting(day.schedule, day.date, day.inside, work, now) else return :fits(work)
  if was is some(saved) and not starts_anew(saved, work) { return :stands(work, obstacle) }
  :held_up(work, obstacle)
}

pub fn Trial.has_obstacle(self) -> Bool { self is :prevented(_, _) | :held_up(_, _) }

pub fn Trial.work(self) -> Work? {
  match self {
    :fits(work) | :prevented(work, _) | :held_up(work, _) | :stands(work, _) => work
    :incomplete | :too_late => none
  }
}

// What the fields ask for so far. It can be tried before it has been described.
fn wanted(draft: Draft<Work>) -> Work? {
  (from, to) = (try draft.from.value(), try draft.to.value())
  if from >= to { return none }
  Work {
    space_id: try draft.space_id.value(),
    from,
    to,
    crew: try draft.crew.value(),
    blocks: try draft.blocks.value(),
    trade: try draft.trade.value(),
    purpose: draft.purpose.value() else "New work",
  }
}

// Says whether the work fits, and if not, which space prevents it.
pub view Verdict(day: Day, trial: Trial) {
  <div class="stack verdict" role="status">
    match trial {
      :incomplete => {}
      :too_late => <p class="alert warning">{wording.too_late(site_clock.now)}</p>
      :fits(work) => <p class="alert success">
        <Icon name={icons.circle_check}/>{room_left(day, work, site_clock.now)}
      </p>
      :prevented(work, obstacle) => <p class="alert danger">
        <Icon name={icons.octagon_x}/>{wording.explain(day.schedule.plan, work, obstacle)}
      </p>
      :held_up(work, obstacle) => <p class="alert danger">
        <Icon name={icons.octagon_x}/>
        {wording.explain_now(day.schedule.plan, work, obstacle, day.inside, site_clock.now)}
      </p>
      :stands(work, obstacle) => <p class="alert warning">
        "This can be saved, since it's already booked. {wording.explain_now(day.schedule.plan, work, obstacle, day.inside, site_clock.now)}"
      </p>
    }
  </div>
}

// The space whose room the form states.
fn tightest_space(day: Day, work: Work, now: SiteTime) -> Bottleneck? {
  // Whoever is told of room for work that starts now finds that much free, all the way out.
  claim if result is some(tightest)
      and day.date == now.date
      and day.schedule.since <= work.from == now.minute {
    every id in day.schedule.plan.way_out(work.space_id) {
      tightest.room() <= free_now(day, id, now)
    }
  }

  if work.from != now.minute { return bottleneck(day.schedule, work) }
  bottleneck(with_overdue(day.schedule, day.date, day.inside, now), work)
}

// A space's limit, less whoever is booked in it or beyond it now, or is there past their end.
spec fn free_now(day: Day, id: Str, now: SiteTime) -> Int {
  plan = day.schedule.plan
  plan.limit_of(id)
    - booked_load(plan, day.schedule.bookings, id, now.minute)
    - overdue_beyond(plan, day.inside, id, now)
}

fn room_left(day: Day, work: Work, now: SiteTime) -> Text {
  tightest = tightest_space(day, work, now) else return "This fits."
  name = wording.space_name(day.schedule.plan, tightest.space_id)
  spare = tightest.room() - work.crew
  if spare == 0 { return "This fits, and brings {name} to its limit." }
  "This fits. {name} would have room for {spare} more."
}

// If the work is prevented, these buttons change it to something that fits.
pub view Offers(day: Day, trial: Trial, edit draft: Draft<Work>) {
  if not trial.has_obstacle() { return }

  work = trial.work() else return
  earliest = min(work.from, earliest_start(day.schedule, day.date, site_clock.now))
  offers =
    alternatives(with_overdue(day.schedule, day.date, day.inside, site_clock.now), work, earliest)

  <div class="row offers">
    <small class="muted">
      if offers.is_empty() { "No other time in the working day fits." } else { "These would fit:" }
    </small>
    for offer in offers key (offer.from, offer.crew) {
      <button
        type="button"
        class="small"
        on.click={
          @draft.from.set(offer.from)
          @draft.to.set(offer.to)
          @draft.crew.set(offer.crew)
        }
      >
        if offer.crew == work.crew { {hours_of(offer)} } else { "A crew of {offer.crew}" }
      </button>
    }
  </div>
}
