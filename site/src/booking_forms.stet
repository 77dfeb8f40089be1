// The form that books work, beside a preview of what it would do.
import editing { Draft }
import widgets/toasts
import ../../share/obstacles { obstacle_to }
import ../../share/site_time { short_date }
import ../../share/timing { earliest_start, timely }
import ../../share/wording
import ../../share/work { Minute, Work, minutes_per_day }
import ../../src/bookings
import ../../src/calendar { Day }
import ./preview { Preview, Verdict }
import ./site_clock
import ./timeline { Slot }
import ./work_fields { WorkFields, step, wanted }

const usual_length = 120

pub view NewBooking(tomb_id: Text, day: Day, slot: Slot, on.close) {
  var start = max(slot.from, current_step(day))
  var draft = Draft<Work>.blank().preset((edit work) => {
    work.space_id.set(slot.space_id)
    work.from.set(@start)
    work.to.set(min(@start + usual_length, minutes_per_day))
    work.crew.set(2)
    work.trade.set(:conservation)
  })

  live asked = wanted(@draft)
  live request = if @asked is some(work) { timely(day.schedule, day.date, work, site_clock.now) } else { none }

  <div class="with-panel panel-first">
    <form
      class="card"
      edits={edit @draft}
      key={tomb_id}
      on.submit={
        _ = await Server.bookings.book(tomb_id, day.date, form)
        toasts.show("Your crew is booked.", kind: :success)
        await on.close()
      }
    >
      <h2>"Book work on {short_date(day.date)}"</h2>
      <WorkFields work={edit @draft} plan={day.schedule.plan} earliest={current_step(day)}/>
      <div class="stack verdict" role="status">
        if @request is some(work) {
          <Verdict day={day.schedule} work={work}/>
        } else if @asked is not none {
          <p class="alert warning">{wording.too_late(site_clock.now)}</p>
        }
      </div>
      <footer>
        <button
          class="primary"
          disabled={@request is some(work) and obstacle_to(day.schedule, work) is not none}
        >
          "Book"
        </button>
        <button type="button" on.click={on.close()}>"Cancel"</button>
      </footer>
    </form>
    <Preview day={day} request={@request} draft={edit @draft}/>
  </div>
}

// The first time that's offered. Today that's the step we're in, so that a crew can go in at once.
fn current_step(day: Day) -> Minute {
  min(earliest_start(day.schedule, day.date, site_clock.now), minutes_per_day - 1) / step * step
}
