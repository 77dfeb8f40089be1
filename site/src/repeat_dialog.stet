// Where a leader books the same work on more days.
import calls
import time { Date }
import widgets/dialog
import widgets/toasts
import ../../share/site_time { friday, hours_of, short_date }
import ../../share/wording { people }
import ../../src/calendar { Entry }
import ../../src/repeats { Opening }
import ./names { Name }

pub view RepeatDialog(entry: Entry, on.close) {
  live openings = Server.repeats.openings(entry.key)
  live free = (@openings else []).filter(it => it.refusal is none).map(it => it.date)
  live decision = calls.deciding_on(entry.work)
  var ticked = List<Date>()

  // A day that's taken while the dialog is open loses its tick.
  live chosen = @free.filter(date => @ticked.has(date))

  <dialog.Dialog aria-label="Repeat" on.close={on.close()}>
    <form
      on.submit={
        dates = @chosen
        if dates.is_empty() { fail calls.invalid("Tick at least one day.") }
        await Server.repeats.repeat(entry.key, @decision.seen, dates)
        toasts.show("Booked on {dates.size.with_noun("more day", "more days")}.", kind: :success)
        await on.close()
      }
    >
      <hgroup>
        <h2>"Repeat “" <Name text={entry.work.purpose}/> "”"</h2>
        <p>
          "{people(entry.work.crew)} in "
          <Name text={entry.space_name}/> ", "
          <span>{hours_of(entry.work)}</span>
        </p>
      </hgroup>
      <div class="openings">
        for opening in @openings else [] {
          <OpeningRow
            opening={opening}
            is_ticked={@chosen.has(opening.date)}
            on.tick={
              @ticked.retain(date => date != opening.date)
              if value { @ticked.push(opening.date) }
            }
          />
        }
      </div>
      <footer>
        <button
          type="button"
          class="ghost"
          on.click={@ticked = @free.filter(date => date.weekday() != friday)}
        >
          "Tick all but Fridays"
        </button>
        <button class="primary">"Book {@chosen.size.with_noun("day", "days")}"</button>
        <button type="button" on.click={on.close()}>"Cancel"</button>
      </footer>
    </form>
  </dialog.Dialog>
}

view OpeningRow(opening: Opening, is_ticked: Bool, on.tick: Bool) {
  <div class="opening">
    <label>
      <input
        type="checkbox"
        checked={is_ticked}
        disabled={opening.refusal is not none}
        on.change={on.tick(checked)}
      />
      {short_date(opening.date)}
    </label>
    if opening.refusal is some(reason) { <small class="muted">{reason}</small> }
  </div>
}
