// Shows what some work does to the tomb, for a booking or for a form that's being filled in.
import editing { Draft }
import ../../share/changes
import ../../share/site_time { hours_of }
import ../../share/work { Work }
import ../../src/calendar { Day }
import ./diagram { Diagram }
import ./readings { readings_with }
import ./timeline { Timeline }
import ./work_fields { move_to }

// Picking a space or a time in either drawing changes the draft, unless the work `has_begun`.
pub view Preview(day: Day, request: Work?, edit draft: Draft<Work>, has_begun: Bool = false) {
  <div class="stack">
    <LoadsWith day={day} work={request} on.pick={if not has_begun { @draft.space_id.set(value) }}/>
    if not has_begun {
      <small class="muted">"Pick another space above, or a space and a time below."</small>
    }
    <Timeline
      day={day}
      request={request}
      on.pick={
        if has_begun { return }
        @draft.space_id.set(value.space_id)
        move_to(edit @draft, value.from)
      }
    />
  </div>
}

// The diagram during some work, which `day` doesn't include.
pub view LoadsWith(day: Day, work: Work?, on.pick: Text) {
  <div class="row toolbar">
    <h2>
      if work is some(it) { "Highest loads with this crew, {hours_of(it)}" } else { "Limits" }
    </h2>
  </div>
  <Diagram
    plan={day.schedule.plan}
    readings={if work is some(it) { readings_with(day.schedule, day.formers, it) } else { Map() }}
    on.pick={on.pick(value)}
  />
}

// The day as it would be without one booking, so that it isn't in its own way.
pub fn without(day: Day, id: Str) -> Day {
  Day {
    ..day,
    schedule: changes.without_booking(day.schedule, id),
    entries: day.entries.filter(entry => entry.key.id != id),
  }
}
