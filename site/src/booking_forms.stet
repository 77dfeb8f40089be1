// The forms that book work and change a booking, each beside a preview of what it would do.
import drafts
import editing { Draft }
import widgets/toasts
import ../../share/site_time { Stage, short_date }
import ../../share/timing { earliest_start, step }
import ../../share/work { Minute, Work, minutes_per_day }
import ../../src/bookings
import ../../src/calendar { Day, Entry }
import ./preview { Preview, without }
import ./site_clock
import ./timeline { Slot }
import ./trial { Trial }
import ./verdict { Offers, VerdictNote }
import ./work_fields { WorkFields }

const usual_length = 120

pub view NewBooking(tomb_id: Text, day: Day, slot: Slot, on.close) {
  var start = max(slot.from, current_step(day))
  var draft = Draft<Work>.blank().preset((edit work) => {
    work.space_id.set(slot.space_id)
    work.from.set(@start)
    work.to.set(min(@start + usual_length, minutes_per_day))
    work.crew.set(2)
    work.trade.set(:conservation)
  })

  live trial = Trial(day, @draft, site_clock.now)

  <div class="with-panel panel-first">
    <form
      class="card"
      edits={edit @draft}
      key={tomb_id}
      on.submit={
        _ = await Server.bookings.book(tomb_id, day.date, form)
        toasts.show("Your crew is booked.", kind: :success)
        await on.close()
      }
    >
      <h2>"Book work on {short_date(day.date)}"</h2>
      <WorkFields work={edit @draft} plan={day.schedule.plan} earliest={current_step(day)}/>
      <VerdictNote day={day} verdict={@trial.verdict}/>
      <Offers day={day} verdict={@trial.verdict} draft={edit @draft}/>
      <drafts.Autosave name="new booking"/>
      <footer>
        <button class="primary" disabled={not @trial.verdict.may_be_sent()}>"Book"</button>
        <button
          type="button"
          on.click={
            form.reset()
            on.close()
          }
        >
          "Cancel"
        </button>
      </footer>
    </form>
    <Preview day={day} trial={@trial} draft={edit @draft}/>
  </div>
}

pub view ChangeBooking(day: Day, entry: Entry, stage: Stage, on.close) {
  var draft = Draft.of(entry.work)
  live has_begun = stage is not :upcoming
  live others = without(day, entry.key.id)
  live trial = Trial(@others, @draft, site_clock.now, changing: entry)

  // The crew may go in while the form is open. What's still open to change is left as it was typed.
  task put_back_what_is_fixed {
    run while @has_begun

    @draft.space_id.set(entry.work.space_id)
    @draft.from.set(entry.work.from)
    @draft.crew.set(entry.work.crew)
    @draft.blocks.set(entry.work.blocks)
  }

  <div class="with-panel panel-first">
    <form
      class="card"
      edits={edit @draft}
      key={entry.key.id}
      on.submit={
        await Server.bookings.change(
          entry.key,
          form,
          seen_inside: entry.attendance is :checked_in(_),
        )
        toasts.show("Your booking has been changed.", kind: :success)
        await on.close()
      }
    >
      <h2>"Change this booking"</h2>
      if stage is :under_way {
        <small class="muted">"The work has begun, so its place, start and size are fixed."</small>
      }
      <WorkFields
        work={edit @draft}
        plan={day.schedule.plan}
        earliest={current_step(day)}
        has_begun={@has_begun}
      />
      <VerdictNote day={@others} verdict={@trial.verdict}/>
      if not @has_begun {
        <Offers day={@others} verdict={@trial.verdict} draft={edit @draft}/>
      }
      <drafts.Autosave name="change {entry.key.id}"/>
      <footer>
        <button class="primary" disabled={not @trial.verdict.may_be_sent()}>"Save"</button>
        <button
          type="button"
          on.click={
            form.reset()
            on.close()
          }
        >
          "Leave as it was"
        </button>
      </footer>
    </form>
    <Preview day={@others} trial={@trial} draft={edit @draft} has_begun={@has_begun}/>
  </div>
}

// The first time that's offered. Today that's the step we're in, so that a crew can go in at once.
fn current_step(day: Day) -> Minute {
  min(earliest_start(day.schedule, day.date, site_clock.now), minutes_per_day - 1) / step * step
}
