// Whatever happens around an open booking form, what its leader has entered stays in it.
import test_tabs { BrowserTab, css }
import server/scenarios { kill, move_clock, start, wait }
import ../share/schedule { crew }
import ../share/site_time { march }
import ./booking_details { open_booking }
import ./main { play }
import ./mission { Dig, small_dig }

with scenarios, test_tabs

type Form = new_booking | change

// It's 11:00, and the leader has work booked from 12:00 to 13:00.
fn open_form(dig: Dig, form: Form) -> BrowserTab {
  tab = open_booking(dig.director, dig.book(dig.director, march(1), crew(2, "annex", 12, 13)))
  tab.click(if form is :change { "Change" } else { "Book work" })
  tab
}

type Event = its_start | its_end | midnight | another_booking | plan_change | restart

fn Event.happen(self, dig: Dig) {
  match self {
    :its_start => move_clock(1h + 1m)
    :its_end => move_clock(2h)
    :midnight => move_clock(13h)
    :another_booking => _ = dig.book(dig.director, march(1), crew(1, "hall", 14, 15, blocks: true))
    :plan_change => dig.alter("annex", (edit space) => space.name = "Store")
    :restart => {
      kill()
      start([])
    }
  }

  wait(15s)
}

fn entries(tab: BrowserTab) -> List<Text> {
  ["What's the work?", "Until", "Trade"].map(field => tab.value(field))
}

test "a form keeps its entries through anything that its leader didn't do" {
  set_time_limit(2m)
  (form, event) = (each(Form.all), each(Event.all))
  play(() => {
    dig = small_dig()
    tab = open_form(dig, form)
    tab.type("What's the work?", "Tracing")
    tab.type("Until", "15:00")
    tab.type("Trade", "Excavation")
    event.happen(dig)
    expect entries(tab) == ["Tracing", "{15 * 60}", "excavation"]
  })
}

test "a new booking isn't lost by a press that lands on another crew's bar" {
  play(() => {
    tab = open_form(small_dig(), :new_booking)
    tab.type("What's the work?", "Tracing")
    tab.click(css("[data-space=Annex] .bar"))
    if tab.count(css("form")) == 0 { tab.click("Book work") }
    expect tab.value("What's the work?") == "Tracing"
  })
}
