// The fields that describe some work, for a new booking and for a change to one.
import editing { Draft }
import ../../share/plan { Plan }
import ../../share/site_time { clock }
import ../../share/timing { step }
import ../../share/wording { space_name }
import ../../share/work { Minute, Trade, Work, minutes_per_day }
import ./layout { Field }

// Moves the work to another time of day, and keeps its length as far as midnight allows.
pub fn move_to(edit draft: Draft<Work>, from: Minute) {
  length = (draft.to.value() else 0) - (draft.from.value() else 0)
  draft.from.set(from)
  draft.to.set(min(from + max(length, step), minutes_per_day))
}

// No time before `earliest` is offered.
pub view WorkFields(edit work: Draft<Work>, plan: Plan, earliest: Minute, has_begun: Bool = false) {
  live from = @work.from.value() else 0
  live to = @work.to.value() else 0

  <Field
    label="What's the work?"
    value={edit @work.purpose}
    dir="auto"
    required
    autofocus
    autocomplete="off"
  />
  <label>
    "Space"
    <select value={edit @work.space_id} disabled={has_begun}>
      for id in plan.tour() { <option value={id}>{space_name(plan, id)}</option> }
    </select>
  </label>
  <div class="pair">
    <label>
      "From"
      <select value={@from} disabled={has_begun} on.change={move_to(edit @work, value)}>
        <Times first={earliest} last={minutes_per_day - 1} chosen={@from}/>
      </select>
    </label>
    <label>
      "Until"
      <select value={edit @work.to}>
        <Times first={max(@from, earliest) + 1} last={minutes_per_day} chosen={@to}/>
      </select>
    </label>
    <Field
      label="Crew size"
      type="number"
      min="1"
      value={edit @work.crew}
      required
      disabled={has_begun}
    />
    <label>
      "Trade"
      <select value={edit @work.trade}>
        for trade in Trade.all { <option value={trade.name}>{trade.label}</option> }
      </select>
    </label>
  </div>
  <label>
    <input type="checkbox" checked={edit @work.blocks} disabled={has_begun}/>
    "This work blocks the way through"
  </label>
}

// The chosen time is always offered, since it may have passed or lie between two steps.
view Times(first: Int, last: Int, chosen: Int) {
  for minute in 0..=minutes_per_day {
    if minute == chosen or (minute % step == 0 and first <= minute <= last) {
      <option value={minute}>{clock(minute)}</option>
    }
  }
}
