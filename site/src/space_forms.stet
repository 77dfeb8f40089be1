// The director's forms for adding a space and changing one.
import calls
import drafts
import editing { Draft }
import widgets/dialog
import widgets/toasts
import ../../share/direction { isolated }
import ../../share/plan { Kind, Plan, Space }
import ../../share/wording { space_name }
import ../../src/plans
import ../../src/tombs { TombDetails }
import ./layout { Field }
import ./names { Name }

// `outer` is where the new space is suggested to be entered from. `on.add` is given its id.
pub view NewSpaceDialog(tomb: TombDetails, outer: Text?, on.add: Text, on.close) {
  var draft = Draft<Space>.blank().preset((edit space) => {
    space.kind.set(if outer is none { :stairs } else { :chamber })
    space.entered_from.set(outer)
  })

  <dialog.Dialog aria-label="New space" on.close={on.close()}>
    <form
      edits={edit @draft}
      key={tomb.id}
      on.submit={
        id = await Server.plans.add_space(tomb.id, form)
        await on.add(id)
      }
    >
      <h2>"New space"</h2>
      <SpaceFields space={edit @draft} plan={tomb.plan} outers={tomb.plan.tour()}/>
      <footer>
        <button class="primary">"Add"</button>
        <button type="button" on.click={on.close()}>"Cancel"</button>
      </footer>
    </form>
  </dialog.Dialog>
}

pub view SpaceEditor(tomb: TombDetails, id: Text, space: Space) {
  var draft = Draft.of(space)
  live decision = calls.deciding_on(space)
  live outers = tomb.plan.tour().filter(other => not tomb.plan.is_within(other, id))

  <form
    class="card space-editor"
    edits={edit @draft}
    key={id}
    on.submit={
      await Server.plans.change_space(tomb.id, id, form)
      toasts.show("The plan has been changed.", kind: :success)
    }
  >
    // The focus brings this into view, since on a phone it's below the diagram.
    <h2 tabindex="-1" autofocus><Name text={space.name}/></h2>
    <SpaceFields space={edit @draft} plan={tomb.plan} outers={@outers}/>
    <drafts.Autosave name="space {id}"/>
    <footer>
      <button class="primary">"Save"</button>
      <button
        type="button"
        class="ghost danger"
        on.click={
          if await dialog.confirm(
            "Remove {isolated(space.name)}?",
            accept: "Remove",
            is_destructive: true,
          ) {
            await Server.plans.remove_space(tomb.id, id, @decision.seen)
          }
        }
      >
        "Remove this space"
      </button>
    </footer>
  </form>
}

view SpaceFields(edit space: Draft<Space>, plan: Plan, outers: List<Text>) {
  <Field label="Name" value={edit @space.name} dir="auto" required autocomplete="off"/>
  <div>
    <label>
      "Entered from"
      <select value={edit @space.entered_from}>
        <option value="">"Outside"</option>
        for id in outers { <option value={id}>{space_name(plan, id)}</option> }
      </select>
    </label>
  </div>
  <div class="pair">
    <label>
      "Kind"
      <select value={edit @space.kind}>
        for kind in Kind.all { <option value={kind.name}>{kind.label}</option> }
      </select>
    </label>
    <Field label="Limit" type="number" min="0" value={edit @space.limit} required/>
  </div>
  <small class="muted">
    "The limit counts everyone in this space or beyond it. To close it, enter 0."
  </small>
}
