// The first screen, with who's inside each tomb, and the reader's own work.
import icons { Icon }
import router
import widgets/dialog
import ../../share/site_time { clock, long_date }
import ../../src/account
import ../../src/overview
import ../../src/sample
import ../../src/tombs
import ./layout { Field, Shell }
import ./my_work { MyWork }
import ./site_clock
import ./tomb_card { TombCard }

view TombsScreen() at "/" in Shell {
  live listed = await Server.overview.tombs_today()
  live my_work = await Server.overview.my_work()
  live may_plan = await Server.account.is_director()
  var is_adding = false

  <main class="flow">
    <header>
      <hgroup>
        <h1>"Tombs"</h1>
        <p>"{long_date(site_clock.now.date)}, {clock(site_clock.now.minute)} in Egypt"</p>
      </hgroup>
      if @may_plan {
        <button on.click={@is_adding = true}><Icon name={icons.plus}/>"Add a tomb"</button>
      }
    </header>
    if @listed.is_empty() {
      <div class="empty">
        <h2>"No tombs yet"</h2>
        <p>"Work can be booked once a director has listed a tomb and its spaces."</p>
        if @may_plan {
          <button on.click={await Server.sample.load()}>"Load a sample excavation"</button>
        }
      </div>
    } else {
      <div class="with-panel">
        <div class="tomb-cards">
          for tomb in @listed { <TombCard tomb={tomb}/> }
        </div>
        <MyWork work={@my_work}/>
      </div>
    }
  </main>
  if @is_adding { <NewTombDialog on.close={@is_adding = false}/> }
}

view NewTombDialog(on.close) {
  <dialog.Dialog aria-label="New tomb" on.close={on.close()}>
    <form
      on.submit={
        id = await Server.tombs.add(form)
        router.push("/tombs/{id}/plan")
      }
    >
      <h2>"New tomb"</h2>
      <Field label="Name" name="name" dir="auto" required autofocus autocomplete="off"/>
      <footer>
        <button class="primary">"Add"</button>
        <button type="button" on.click={on.close()}>"Cancel"</button>
      </footer>
    </form>
  </dialog.Dialog>
}
