// Shows what a request would do to a day, while its form is being filled in.
import editing { Draft }
import icons { Icon }
import ../../share/obstacles { bottleneck, obstacle_to }
import ../../share/schedule { Schedule }
import ../../share/site_time { hours_of }
import ../../share/wording
import ../../share/work { Work }
import ../../src/calendar { Day }
import ./diagram { Diagram }
import ./readings { readings_with }
import ./timeline { Timeline }
import ./work_fields { move_to }

// Picking a space or a time in either drawing changes the draft.
pub view Preview(day: Day, request: Work?, edit draft: Draft<Work>) {
  <div class="stack">
    <div class="row toolbar">
      <h2>
        if request is some(work) {
          "Highest loads with this crew, {hours_of(work)}"
        } else {
          "The tomb's limits"
        }
      </h2>
    </div>
    <Diagram
      plan={day.schedule.plan}
      readings={if request is some(work) { readings_with(day.schedule, work) } else { Map() }}
      on.pick={@draft.space_id.set(value)}
    />
    <small class="muted">"Pick another space above, or a space and a time below."</small>
    <Timeline
      day={day}
      request={request}
      on.pick={
        @draft.space_id.set(value.space_id)
        move_to(edit @draft, value.from)
      }
    />
  </div>
}

// Says whether the work fits, and if not, which space prevents it.
pub view Verdict(day: Schedule, work: Work) {
  if obstacle_to(day, work) is some(obstacle) {
    <p class="alert danger">
      <Icon name={icons.octagon_x}/>{wording.explain(day.plan, work, obstacle)}
    </p>
  } else if bottleneck(day, work) is some(tightest) {
    (name, spare) = (day.plan.name_of(tightest.space_id), tightest.room() - work.crew)
    <p class="alert success">
      <Icon name={icons.circle_check}/>
      if spare == 0 {
        "This fits, and brings {name} to its limit."
      } else {
        "This fits. {name} would have room for {spare} more."
      }
    </p>
  }
}
