// The first screen, which lists the mission's tombs.
import icons { Icon }
import router
import widgets/dialog
import ../../src/account
import ../../src/sample
import ../../src/tombs { ListedTomb }
import ./layout { Field, Shell }

view TombsScreen() at "/" in Shell {
  live listed = await Server.tombs.list()
  live may_plan = await Server.account.is_director()
  var is_adding = false

  <main class="flow">
    <header>
      <h1>"Tombs"</h1>
      if @may_plan {
        <button on.click={@is_adding = true}><Icon name={icons.plus}/>"Add a tomb"</button>
      }
    </header>
    if @listed.is_empty() {
      <div class="empty">
        <h2>"No tombs yet"</h2>
        <p>"Work can be booked once a director has listed a tomb and its spaces."</p>
        if @may_plan {
          <button on.click={await Server.sample.load()}>"Load a sample excavation"</button>
        }
      </div>
    }
    for tomb in @listed { <TombCard tomb={tomb}/> }
  </main>
  if @is_adding { <NewTombDialog on.close={@is_adding = false}/> }
}

view TombCard(tomb: ListedTomb) {
  <article class="card tomb-card"><h2><a href="/tombs/{tomb.id}">{tomb.name}</a></h2></article>
}

view NewTombDialog(on.close) {
  <dialog.Dialog aria-label="New tomb" on.close={on.close()}>
    <form
      on.submit={
        id = await Server.tombs.add(form)
        router.push("/tombs/{id}/plan")
      }
    >
      <h2>"New tomb"</h2>
      <Field label="Name" name="name" required autofocus autocomplete="off"/>
      <footer>
        <button class="primary">"Add"</button>
        <button type="button" on.click={on.close()}>"Cancel"</button>
      </footer>
    </form>
  </dialog.Dialog>
}
