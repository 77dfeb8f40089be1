// One booking, with the way to it, and what the reader may do about it.
import calls
import icons { Icon }
import widgets/dialog
import ../../share/direction { isolated }
import ../../share/history { plan_at }
import ../../share/plan { Plan }
import ../../share/site_time { Stage, hours_of }
import ../../share/wording { people }
import ../../src/bookings
import ../../src/calendar { Day, Entry }
import ./booking_forms { ChangeBooking }
import ./check_controls { CheckControls }
import ./crew_card { Badges, stage_of }
import ./names { Name }
import ./preview { LoadsWith, without }
import ./repeat_dialog { RepeatDialog }
import ./site_clock
import ./timeline { Slot, Timeline }

pub view BookingDetails(day: Day, entry: Entry, on.pick: Slot, on.close) {
  var is_changing = false
  var is_repeating = false
  live stage = stage_of(entry, site_clock.now)

  if @is_changing {
    <ChangeBooking day={day} entry={entry} stage={@stage} on.close={@is_changing = false}/>
  } else {
    <div class="with-panel panel-first">
      <aside class="card stack">
        <header class="row details-title">
          // The focus brings this into view, since the booking may have been picked far below.
          <h2 tabindex="-1" autofocus><Name text={entry.work.purpose}/></h2>
          <button class="ghost icon small end" aria-label="Back to all crews" on.click={on.close()}>
            <Icon name={icons.x}/>
          </button>
        </header>
        <Badges entry={entry}/>
        <Facts plan={plan_at(day.schedule.plan, day.formers, entry.work.to - 1)} entry={entry}/>
        <CheckControls entry={entry}/>
        <div class="row">
          if entry.may_change and @stage is not :finished {
            <button on.click={@is_changing = true}><Icon name={icons.pencil}/>"Change"</button>
          }
          if entry.may_repeat {
            <button on.click={@is_repeating = true}><Icon name={icons.repeat}/>"Repeat"</button>
          }
          if entry.may_stop and entry.attendance is :not_checked_in {
            <StopButton entry={entry} stage={@stage} on.remove={on.close()}/>
          }
        </div>
      </aside>
      <div class="stack">
        <LoadsWith
          day={without(day, entry.key.id)}
          work={entry.work}
          on.pick={on.pick(Slot { space_id: value, from: entry.work.from })}
        />
        <Timeline day={day} request={entry.work} on.pick={on.pick(value)}/>
      </div>
    </div>
  }
  if @is_repeating {
    <RepeatDialog entry={entry} on.close={@is_repeating = false}/>
  }
}

// `plan` is the one that the crew comes out by.
view Facts(plan: Plan, entry: Entry) {
  live work = entry.work
  live way_in = plan.way_out(@work.space_id).reversed().map(id => plan.name_of(id))

  <dl class="facts">
    <dt>"Time"</dt>
    <dd>{hours_of(@work)}</dd>
    <dt>"Crew"</dt>
    <dd>"{people(@work.crew)}, led by " <Name text={entry.leader}/></dd>
    if entry.attendance is :checked_in(heads) {
      <dt>"Checked in"</dt>
      <dd>{people(heads)}</dd>
    }
    <dt>"Trade"</dt>
    <dd>{@work.trade.label}</dd>
    <dt>"Way in"</dt>
    <dd>
      for i, name in @way_in key i {
        if i > 0 { " → " }
        <Name text={name}/>
      }
    </dd>
  </dl>
}

view StopButton(entry: Entry, stage: Stage, on.remove) {
  live decision = calls.deciding_on(entry.work)

  if stage is :upcoming {
    <button
      class="ghost danger"
      on.click={
        if await dialog.confirm(
          "Cancel “{isolated(entry.work.purpose)}”?",
          detail: "Others can then book its time.",
          accept: "Yes, cancel it",
          decline: "Keep it",
          is_destructive: true,
        ) {
          await Server.bookings.cancel(entry.key, @decision.seen)
          await on.remove()
        }
      }
    >
      "Cancel booking"
    </button>
  } else if stage is :under_way {
    <button
      class="ghost danger"
      on.click={
        if await dialog.confirm(
          "Is the whole crew out?",
          detail: "Once this booking ends, others can fill or block its way out.",
          accept: "Yes, end it",
          decline: "Not yet",
        ) {
          await Server.bookings.end_now(entry.key, @decision.seen)
        }
      }
    >
      "End now"
    </button>
  }
}
