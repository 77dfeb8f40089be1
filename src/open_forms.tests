// What's entered in a form isn't lost until it's saved or canceled.
import test_tabs { BrowserTab, css }
import server/scenarios { kill, move_clock, start, wait }
import ../share/schedule { crew }
import ../share/site_time { march }
import ./main { play }
import ./mission { Dig, small_dig }
import ./screens { open_booking }

with scenarios, test_tabs

type Form = new_booking | change

table Form.opener(self) -> Str {
  :new_booking => "Book work"
  :change      => "Change"
}

// It's 11:00, and the leader has work booked from 12:00 to 13:00.
fn open_form(dig: Dig, form: Form) -> BrowserTab {
  tab = open_booking(dig.director, dig.book(dig.director, march(1), crew(2, "annex", 12, 13)))
  tab.click(form.opener())
  tab
}

type Event = its_start | its_end | midnight | another_booking | plan_change | restart

fn Event.happen(self, dig: Dig) {
  match self {
    :its_start => move_clock(1h + 1m)
    :its_end => move_clock(2h)
    :midnight => move_clock(13h)
    :another_booking => _ = dig.book(dig.director, march(1), crew(1, "hall", 14, 15, blocks: true))
    :plan_change => dig.alter("annex", (edit space) => space.name = "Store")
    :restart => {
      kill()
      start([])
    }
  }

  wait(15s)
}

fn fill_in(tab: BrowserTab) {
  tab.type("What's the work?", "Tracing")
  tab.type("Until", "15:00")
  tab.type("Trade", "Excavation")
}

fn is_filled_in(tab: BrowserTab) -> Bool {
  ["What's the work?", "Until", "Trade"].map(field => tab.value(field))
    == ["Tracing", "{15 * 60}", "excavation"]
}

test "a form keeps its entries through anything that its leader didn't do" {
  set_time_limit(2m)
  (form, event) = (each(Form.all), each(Event.all))
  play(() => {
    dig = small_dig()
    tab = open_form(dig, form)
    fill_in(tab)
    event.happen(dig)
    expect is_filled_in(tab)
  })
}

test "a new booking isn't lost by a press that lands on another crew's bar" {
  play(() => {
    tab = open_form(small_dig(), :new_booking)
    tab.type("What's the work?", "Tracing")
    tab.click(css("[data-space=Annex] .bar"))
    if tab.count(css("form")) == 0 { tab.click("Book work") }
    expect tab.value("What's the work?") == "Tracing"
  })
}

type Detour = other_booking | next_day | other_screen

fn Detour.go_and_return(self, tab: BrowserTab) {
  match self {
    :other_booking => tab.click(css("[data-space=Hall] .bar"))
    :next_day => {
      tab.click("Next day")
      tab.click("Previous day")
    }
    :other_screen => {
      tab.click("Logbook")
      tab.click("Day")
    }
  }
}

test "a form that's left for something else has its entries again, unless it was canceled" {
  set_time_limit(2m)
  (form, detour, is_canceled) = (each(Form.all), each(Detour.all), each(false, true))
  play(() => {
    dig = small_dig()
    _ = dig.book(dig.director, march(1), crew(1, "hall", 16, 17))
    tab = open_form(dig, form)
    fill_in(tab)
    if is_canceled {
      tab.click(if form is :change { "Leave as it was" } else { "Cancel" })
    }

    detour.go_and_return(tab)
    if tab.count(css("form")) == 0 {
      tab.click(css("[data-space=Annex] .bar"))
      tab.click(form.opener())
    }

    expect is_filled_in(tab) != is_canceled
  })
}

test "once the crew is inside, a change that was left is back, or is listed if it's too late" {
  is_too_late = each(false, true)
  play(() => {
    dig = small_dig()
    tab = open_form(dig, :change)
    fill_in(tab)
    if is_too_late { tab.type("Crew size", "4") }
    Detour.other_screen.go_and_return(tab)
    Event.its_start.happen(dig)
    tab.click(css("[data-space=Annex] .bar"))
    tab.click("Change")
    expect tab.has_text(css("form"), "These couldn't be put back") == is_too_late
    if is_too_late {
      expect tab.has_text(css("form"), "Tracing")
      fill_in(tab)
    }

    tab.click("Save")
    expect dig.listed(march(1)) == ["Director: 2 in Annex, 12:00–15:00"]
  })
}

test "a change to a space is still there after a look at another" {
  play(() => {
    dig = small_dig()
    tab = dig.director.open_tab("/tombs/{dig.tomb_id}/plan")
    tab.click("Shaft, max 4")
    tab.type("Limit", "2")
    tab.click("Crypt, max 6")
    expect tab.value("Limit") == "6"
    tab.click("Shaft, max 4")
    expect tab.value("Limit") == "2"
  })
}
