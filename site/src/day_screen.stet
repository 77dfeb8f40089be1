// One day in one tomb: the load on each space, and the crews that cause it.
import icons { Icon }
import time { Date }
import ../../share/plan { Plan }
import ../../share/site_time { clock, long_date }
import ../../share/wording
import ../../share/work { Minute, minutes_per_day }
import ../../src/calendar { Day }
import ../../src/tombs
import ./booking_details { BookingDetails }
import ./booking_forms { NewBooking }
import ./crew_card { CrewCard }
import ./layout { Shell }
import ./preview { DayDiagram }
import ./readings { readings }
import ./site_clock
import ./timeline { Slot, Timeline }
import ./tomb_header { DateStepper, TombHeader }

view DayScreen(
  id: Text,
  edit date: Date? = none,
  edit booking: Text = "",
) at "/tombs/{id}" in Shell {
  live tomb = await Server.tombs.one(id)
  live day = await Server.calendar.day(id, @date)

  // Where the booking form starts, while it's open.
  var slot: Slot? = none
  live has_spaces = @day.schedule.plan.spaces.size > 0
  live is_past = @day.date < site_clock.now.date
  live chosen = @day.entries.first_where(entry => entry.key.id == @booking)

  task close_form_for_a_booking {
    restart on @booking

    if not @booking.is_empty() { @slot = none }
  }

  fn open_form(space_id: Str, from: Minute = usual_start) {
    if @is_past { return }
    @date = @day.date  // so that midnight doesn't move the form to another day
    (@slot, @booking) = (Slot { space_id, from }, "")
  }

  <main class="flow">
    <TombHeader tomb={@tomb} section={:day} date={@day.date} subtitle={long_date(@day.date)}>
      if @has_spaces and not @is_past and @slot is none {
        <button class="primary" on.click={open_form(first_chamber(@day.schedule.plan))}>
          <Icon name={icons.plus}/>"Book work"
        </button>
      }
      <DateStepper date={@day.date} on.pick={(@date, @booking) = (value, "")}/>
    </TombHeader>
    if not @has_spaces {
      <div class="empty">
        <h2>"No spaces yet"</h2>
        if @is_past {
          <p>"None had been listed by the end of this day."</p>
        } else if @tomb.plan.spaces.size > 0 {
          <p>{wording.clock_has_gone_back}</p>
        } else {
          <p>"Work can be booked once a director has listed them on the plan."</p>
        }
      </div>
    } else if @slot is some(slot) {
      <NewBooking tomb_id={id} day={@day} slot={slot} on.close={@slot = none}/>
    } else if @chosen is some(entry) {
      <BookingDetails
        key={entry.key.id}
        day={@day}
        entry={entry}
        on.pick={open_form(value.space_id, from: value.from)}
        on.close={@booking = ""}
      />
    } else {
      if not @booking.is_empty() {
        <p class="alert warning" role="status">"That booking has been canceled."</p>
      }
      <div class="with-panel">
        <div class="stack">
          <Loads day={@day} on.pick={open_form(value)}/>
          <Timeline day={@day} on.pick={open_form(value.space_id, from: value.from)}/>
        </div>
        <aside class="card stack"><Crews day={@day}/></aside>
      </div>
    }
  </main>
}

const usual_start = 8 * 60

fn first_chamber(plan: Plan) -> Text {
  ids = plan.tour()
  ids.first_where(id => plan.spaces.get(id)?.kind == :chamber) else ids[0]
}

type Time = now | whole_day | at(Minute)

// The diagram, at a time that the reader chooses.
view Loads(day: Day, on.pick: Text) {
  var chosen = Time.now
  live is_today = day.date == site_clock.now.date
  live minute: Minute? = match @chosen {
    :now => if @is_today { site_clock.now.minute } else { none }
    :whole_day => none
    :at(picked) => picked
  }

  live shown = match @minute {
    some(at) => readings(day.schedule, day.formers, at, min(at + 1, minutes_per_day))
    none => readings(day.schedule, day.formers, 0, minutes_per_day)
  }

  <div class="row toolbar">
    <h2>
      if @minute is some(minute) { "Load at {clock(minute)}" } else { "The day's highest loads" }
    </h2>
    <input
      type="range"
      aria-label="Time of day"
      aria-valuetext={clock(@minute else 0)}
      min="0"
      max="1425"
      step="15"
      value={@minute else 0}
      on.input={@chosen = :at(value)}
    />
    <div class="segmented">
      if @is_today {
        <button aria-pressed={@chosen is :now} on.click={@chosen = :now}>"Now"</button>
      }
      <button aria-pressed={@minute is none} on.click={@chosen = :whole_day}>"Whole day"</button>
    </div>
  </div>
  <DayDiagram day={day} readings={@shown} on.pick={on.pick(value)}/>
  <small class="muted">
    "Each figure counts everyone who's booked in that space or beyond it."
    if @is_today {
      if day.inside.is_empty() {
        " Nobody is checked in now."
      } else {
        " Each tag counts those who are checked in now."
      }
    }
    if day.date >= site_clock.now.date { " Pick a space to book work in it." }
    if day.formers.last() is some(last) {
      also = if day.formers.any(it => it.until != last.until) { " and earlier" } else { "" }
      " The plan changed at {clock(last.until)}{also}. The spaces are drawn as they were left, but each figure goes by the plan that was in force at its time."
    } else if day.entries.any(entry => entry.work.from < day.schedule.since) {
      // An earlier release kept only the time of a change.
      " The plan changed at {clock(day.schedule.since)}, and these limits apply from then."
    }
  </small>
}

view Crews(day: Day) {
  <h2>{day.entries.size.with_noun("crew", "crews")}</h2>
  if day.entries.is_empty() { <p class="muted">"Nobody has booked this day."</p> }
  for entry in day.entries key entry.key.id { <CrewCard entry={entry}/> }
}
