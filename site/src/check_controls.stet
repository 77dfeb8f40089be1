// Checks a crew in or out, or adds its latecomers, for a reader who may, on the first screen or on
// its booking.
import calls
import icons { Icon }
import widgets/dialog
import ../../share/direction { isolated }
import ../../share/wording { people }
import ../../src/calendar { Entry }
import ../../src/crews
import ./crew_card { heads_of, is_expected, is_overdue }
import ./names { Name }
import ./site_clock

pub view CheckControls(entry: Entry) {
  var is_adding = false
  live missing = entry.work.crew - heads_of(entry)

  if not entry.may_check { return }

  whose: Text = "{entry.leader}'s crew in {entry.space_name}"  // for labels, which aren't drawn

  if entry.attendance is :checked_in(_) {
    <div class="checked-in">
      if @missing > 0 and not is_overdue(entry, site_clock.now) {
        <button aria-label="Add people to {whose}" on.click={@is_adding = true}>
          <Icon name={icons.user_plus}/>"Add people"
        </button>
      }
      <button
        class="check-out"
        aria-label="Check out {whose}"
        on.click={
          if await dialog.confirm(
            "Is all of {isolated(entry.leader)}'s crew in {isolated(entry.space_name)} out?",
            detail: "Checking out finishes its work, and others can then fill or block its way out.",
            accept: "Yes, check out",
            decline: "Not yet",
          ) {
            await Server.crews.check_out(entry.key)
          }
        }
      >
        <Icon name={icons.log_out}/>"Check out"
      </button>
    </div>

    // This stays open if someone else fills the crew, or its time runs out, so that the server's
    // refusal has somewhere to show.
    if @is_adding {
      <AddPeopleDialog entry={entry} missing={@missing} on.close={@is_adding = false}/>
    }
  } else if is_expected(entry, site_clock.now) {
    <CheckInForm entry={entry} whose={whose}/>
  }
}

view CheckInForm(entry: Entry, whose: Text) {
  live decision = calls.deciding_on(entry.work)

  <form class="check-in" on.submit={await Server.crews.check_in(entry.key, @decision.seen, form)}>
    <label>
      "Head count"
      <input
        name="heads"
        type="number"
        inputmode="numeric"
        aria-label="Head count of {whose}"
        min="1"
        max={entry.work.crew}
        value={entry.work.crew}
        required
        data-never-store=""
      />
    </label>
    <button class="primary" aria-label="Check in {whose}">
      <Icon name={icons.log_in}/>"Check in"
    </button>
  </form>
}

view AddPeopleDialog(entry: Entry, missing: Int, on.close) {
  <dialog.Dialog aria-label="Add people" on.close={on.close()}>
    <form
      on.submit={
        await Server.crews.add_people(entry.key, form)
        await on.close()
      }
    >
      <hgroup>
        <h2>
          "Add people to " <Name text={entry.leader}/> "'s crew in " <Name text={entry.space_name}/>
        </h2>
        <p>"It has {heads_of(entry)} of {people(entry.work.crew)} inside."</p>
      </hgroup>
      <label>
        "How many are going in now?"
        <input
          name="heads"
          type="number"
          inputmode="numeric"
          min="1"
          max={if missing > 0 { missing }}
          value="1"
          required
          data-never-store=""
        />
      </label>
      <footer>
        // With the focus in the field, a 2 that's typed would land beside the 1.
        <button class="primary" autofocus>"Add"</button>
        <button type="button" on.click={on.close()}>"Cancel"</button>
      </footer>
    </form>
  </dialog.Dialog>
}
