// Checks a crew in or out, for a reader who may, on the first screen or on its booking.
import calls
import icons { Icon }
import widgets/dialog
import ../../src/calendar { Entry }
import ../../src/crews
import ./crew_card { is_expected }
import ./site_clock

pub view CheckControls(entry: Entry) {
  if not entry.may_check { return }

  whose: Text = "{entry.leader}'s crew in {entry.space_name}"

  if entry.attendance is :checked_in(_) {
    <button
      class="check-out"
      aria-label="Check out {whose}"
      on.click={
        if await dialog.confirm(
          "Is all of {whose} out?",
          detail: "Checking out finishes its work, and others can then fill or block its way out.",
          accept: "Yes, check out",
          decline: "Not yet",
        ) {
          await Server.crews.check_out(entry.key)
        }
      }
    >
      <Icon name={icons.log_out}/>"Check out"
    </button>
  } else if is_expected(entry, site_clock.now) {
    <CheckInForm entry={entry} whose={whose}/>
  }
}

view CheckInForm(entry: Entry, whose: Text) {
  live decision = calls.deciding_on(entry.work)

  <form class="check-in" on.submit={await Server.crews.check_in(entry.key, @decision.seen, form)}>
    <label>
      "Head count"
      <input
        name="heads"
        type="number"
        inputmode="numeric"
        aria-label="Head count of {whose}"
        min="1"
        max={entry.work.crew}
        value={entry.work.crew}
        required
        data-never-store=""
      />
    </label>
    <button class="primary" aria-label="Check in {whose}">
      <Icon name={icons.log_in}/>"Check in"
    </button>
  </form>
}
