// Ending work from a screen that doesn't know that its crew has gone in.
import test_tabs { BrowserTab, css }
import server/scenarios { TestClient, becomes_true, wait }
import ../share/schedule { crew }
import ../share/site_time { march }
import ../share/work { Work }
import ./calendar { BookingKey }
import ./main { play }
import ./mission { Dig, small_mission }
import ./notices
import ./screens { open_booking }

with scenarios, test_tabs

const checked_in_refusal = "That crew has checked in. Once it's out, check it out instead."

fn people_inside(dig: Dig) -> Int { dig.day(march(1)).inside.sum(it => it.heads) }

// The request goes out with no connection, which comes back within the minute.
fn press_and_reconnect(tab: BrowserTab, button: Str) {
  tab.click(button)
  wait(5s)
  tab.set_network(:ok)
  wait(25s)
}

// The deputy's screen is cut off at 11:19, and they end the work at 11:25.
fn end_from_a_cut_off_screen(dee: TestClient, key: BookingKey, at_11_20: fn()) -> BrowserTab {
  wait(19m)
  tab = open_booking(dee, key)
  tab.set_network(:offline)
  wait(1m)
  at_11_20()
  wait(5m)
  expect tab.is_visible("Expected")
  tab.click("End now")
  press_and_reconnect(tab, "Yes, end it")
  tab
}

test "ending what looks like a no-show doesn't check out a crew that has gone in" {
  play(() => {
    (dig, ann, bo, dee) = small_mission()
    key = dig.book(ann, march(1), crew(3, "crypt", 11, 13))
    tab = end_from_a_cut_off_screen(dee, key, () => dig.check_in(ann, key, 3))
    expect people_inside(dig) == 3 and dig.listed(march(1)) == ["ann: 3 in Crypt, 11:00–13:00"]
    expect tab.screen().contains(checked_in_refusal) and ann.send(Server.notices.mine()).is_empty()
    blocking = Work { ..crew(1, "shaft", 11, 12, blocks: true), from: 11 * 60 + 30 }
    expect dig.book(bo, march(1), blocking) fails e and e.message.starts_with("Blocking Shaft")

    tab.click("Check out ann's crew in Crypt")
    tab.click("Yes, check out")
    expect people_inside(dig) == 0
  })
}

test "a screen that was cut off still ends a real no-show" {
  play(() => {
    (dig, ann, _, dee) = small_mission()
    _ = end_from_a_cut_off_screen(dee, dig.book(ann, march(1), crew(3, "crypt", 11, 13)), () => {})
    expect dig.listed(march(1)) == ["ann: 3 in Crypt, 11:00–11:25"]
  })
}

test "a deputy's question is withdrawn once their screen hears of the check-in" {
  play(() => {
    (dig, ann, _, dee) = small_mission()
    key = dig.book(ann, march(1), crew(3, "crypt", 11, 13))
    wait(5m)
    tab = open_booking(dee, key)
    tab.click("End now")
    expect tab.is_visible("Yes, end it")
    dig.check_in(ann, key, 3)
    wait(15s)
    expect not tab.is_visible("Yes, end it") and not tab.is_visible("End now")
    expect people_inside(dig) == 3
  })
}

test "a change from a screen that missed the check-in is saved, unless it ends the work now" {
  (until, saved) = each(("11:30", "13:00"), ("14:00", "14:00"))
  play(() => {
    (dig, ann, _, dee) = small_mission()
    key = dig.book(ann, march(1), crew(3, "crypt", 11, 13))
    wait(29m)
    tab = open_booking(ann, key)
    tab.click("Change")
    tab.type("Until", until)
    tab.set_network(:offline)
    dig.check_in(dee, key, 3)
    wait(1m + 10s)
    press_and_reconnect(tab, "Save")
    expect people_inside(dig) == 3 and dig.listed(march(1)) == ["ann: 3 in Crypt, 11:00–{saved}"]
    expect tab.screen().contains(checked_in_refusal) == (until != saved)
  })
}

test "a change that says that it checks the crew out does so" {
  play(() => {
    (dig, ann, _, dee) = small_mission()
    key = dig.book(ann, march(1), crew(3, "crypt", 11, 13))
    wait(29m)
    tab = open_booking(ann, key)
    tab.click("Change")
    tab.type("Until", "11:30")
    dig.check_in(dee, key, 3)
    expect becomes_true(90s, () => tab.has_text(css(".verdict"), "saving it checks the crew out"))
    tab.click("Save")
    expect people_inside(dig) == 0 and dig.listed(march(1)) == ["ann: 3 in Crypt, 11:00–11:30"]
  })
}
