// Shows what some work does to the tomb, for a booking or for a form that's being filled in.
import editing { Draft }
import ../../share/changes
import ../../share/site_time { hours_of }
import ../../share/work { Work }
import ../../src/calendar { Day }
import ./diagram { Diagram, Reading }
import ./readings { readings_with, with_crews }
import ./site_clock
import ./timeline { Timeline }
import ./trial { Trial }
import ./work_fields { move_to }

// Picking a space or a time in either drawing changes the draft, unless the work `has_begun`.
pub view Preview(day: Day, trial: Trial, edit draft: Draft<Work>, has_begun: Bool = false) {
  live request = trial.work
  live held_at = if trial.verdict is :refused_for_overdue_crew(work, obstacle) {
    some(obstacle.space_id(work))
  } else {
    none
  }

  <div class="stack">
    <LoadsWith
      day={day}
      work={@request}
      held_at={@held_at}
      on.pick={if not has_begun { @draft.space_id.set(value) }}
    />
    if not has_begun {
      <small class="muted">"Pick another space above, or a space and a time below."</small>
    }
    <Timeline
      day={day}
      request={@request}
      on.pick={
        if has_begun { return }
        @draft.space_id.set(value.space_id)
        move_to(edit @draft, value.from)
      }
    />
  </div>
}

// The diagram during some work, which `day` doesn't include. `held_at` is a space where an overdue
// crew is in its way.
pub view LoadsWith(day: Day, work: Work?, held_at: Text? = none, on.pick: Text) {
  <div class="row toolbar">
    <h2>
      if work is some(it) { "Highest loads with this crew, {hours_of(it)}" } else { "Limits" }
    </h2>
  </div>
  <DayDiagram day={day} readings={readings_for(day, work, held_at)} on.pick={on.pick(value)}/>
}

fn readings_for(day: Day, work: Work?, held_at: Text?) -> Map<Text, Reading> {
  var shown = readings_with(day.schedule, day.formers, work else return Map())
  if held_at is some(id) and edit shown.get(id) is some(reading) { reading.is_at_fault = true }
  shown
}

// Today's diagram also shows who's checked in.
pub view DayDiagram(day: Day, readings: Map<Text, Reading>, on.pick: Text) {
  live plan = day.schedule.plan
  live inside = if day.date == site_clock.now.date { day.inside } else { [] }

  <Diagram
    plan={@plan}
    readings={with_crews(readings, @plan, @inside, site_clock.now)}
    on.pick={on.pick(value)}
  />
}

// The day as it would be without one booking, so that it isn't in its own way.
pub fn without(day: Day, id: Str) -> Day {
  Day {
    ..day,
    schedule: changes.without_booking(day.schedule, id),
    entries: day.entries.filter(entry => entry.key.id != id),
  }
}
