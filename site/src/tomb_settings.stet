// Where a director renames a tomb, or removes one that was added by mistake.
import calls
import editing { Draft }
import router
import widgets/dialog
import ../../share/direction { isolated }
import ../../src/tombs { TombDetails }
import ./layout { Field }

pub view TombSettings(tomb: TombDetails, on.close) {
  var draft = Draft.of(tomb.name)
  live decision = calls.deciding_on(tomb.plan)

  <dialog.Dialog aria-label="This tomb" on.close={on.close()}>
    <form
      edits={edit @draft}
      key={tomb.id}
      on.submit={
        await Server.tombs.rename(tomb.id, form)
        await on.close()
      }
    >
      <h2>"This tomb"</h2>
      <Field
        label="Tomb's name"
        value={edit @draft}
        dir="auto"
        required
        autofocus
        autocomplete="off"
      />
      <footer>
        <button class="primary">"Rename"</button>
        <button type="button" on.click={on.close()}>"Cancel"</button>
        <button
          type="button"
          class="ghost danger"
          on.click={
            going = await Server.tombs.others_bookings(tomb.id)
            if await dialog.confirm(
              "Remove {isolated(tomb.name)} and its plan?",
              detail: if tomb.is_sample {
                "It's a sample, so all of its work goes too. {going} of other people's bookings will go, counting finished ones."
              } else {
                ""
              },
              accept: "Remove",
              is_destructive: true,
            ) {
              await Server.tombs.remove(tomb.id, @decision.seen, going)
              router.push("/")
            }
          }
        >
          "Remove this tomb"
        </button>
      </footer>
    </form>
  </dialog.Dialog>
}
