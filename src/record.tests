// What the screens show of the time before a change to the plan.
import calls { Seen }
import test_tabs { BrowserTab, css }
import server/scenarios { kill, start, wait }
import ../share/schedule { crew }
import ../share/site_time { march }
import ./bookings
import ./main { play }
import ./mission { Dig, small_dig }
import ./screens { figures, open_booking }

with scenarios, test_tabs

fn open_day(dig: Dig, day: Int) -> BrowserTab {
  dig.director.open_tab("/tombs/{dig.tomb_id}?date={march(day)}")
}

// One space's figure for one day of the week.
fn in_the_week(dig: Dig, name: Str, day: Int = 1) -> Text {
  tab = dig.director.open_tab("/tombs/{dig.tomb_id}/week?date={march(day)}")
  shown = tab.texts(css("[data-date='{march(day)}'] .peak[aria-label^={name}]")).join(", ")
  tab.close()
  shown
}

fn shaft_at(tab: BrowserTab, hour: Int, minute: Int) -> Text {
  tab.type("Time of day", "{hour * 60 + minute}")
  tab.texts(css("g[aria-label^=Shaft] .figure")).join(", ")
}

test "a space that's moved doesn't put the morning's crew in a shaft that they never crossed" {
  set_time_limit(2m)
  play(() => {
    dig = small_dig()
    key = dig.book(dig.director, march(1), crew(5, "annex", 11, 12))
    wait(90m)
    dig.move_space("annex", beyond: "shaft")
    for visit in ["at once", "the next day", "after a restart"] {
      if visit == "the next day" { wait(24h) }
      if visit == "after a restart" {
        kill()
        start([])
      }

      tab = open_day(dig, 1)
      expect tab.count(css("[data-space=Shaft] .load")) == 0
      expect tab.screen().contains("The plan changed at 12:30")
      tab.close()
      expect ["Shaft", "Hall", "Annex"].map(name => in_the_week(dig, name))
        == ["0 of 4", "5 of 8", "5 of 5"]
    }

    tab = open_booking(dig.director, key)
    expect figures(tab) == "5 of 10, 5 of 8, 0 of 4, 5 of 5, 0 of 6"
    expect tab.is_visible("Stairs → Hall → Annex")
    expect tab.count(css("[data-space=Shaft] .request")) == 0
  })
}

test "each of a day's limits is shown for the minutes when it was in force" {
  set_time_limit(2m)
  play(() => {
    dig = small_dig()
    _ = dig.book(dig.director, march(1), crew(4, "crypt", 11, 12))
    wait(90m)
    dig.alter("shaft", (edit space) => space.limit = 2)
    _ = dig.book(dig.director, march(1), crew(2, "crypt", 13, 14))
    wait(150m)
    dig.alter("shaft", (edit space) => space.limit = 0)
    tab = open_day(dig, 1)
    for (hour, figure) in [(11, "4 of 4"), (13, "2 of 2"), (15, "0 of 0")] {
      expect shaft_at(tab, hour, 30) == figure and tab.count(css(".over")) == 0
      expect tab.texts(css(".blocked .kind")).join(", ") == if hour == 15 { "Closed" } else { "" }
    }

    tab.click("Whole day")
    expect figures(tab) == "4 of 10, 4 of 8, 4 of 4, 4 of 6, 0 of 5"
    expect tab.count(css(".over")) == 0
    expect tab.texts(css("[data-space=Shaft] .label small")) == ["max 4 → 2 → 0"]
    expect in_the_week(dig, "Shaft") == "4 of 4"
  })
}

test "a crew that's inside counts against its new way out from the minute of the change" {
  set_time_limit(2m)
  play(() => {
    dig = small_dig()
    _ = dig.book(dig.director, march(1), crew(3, "annex", 11, 14))
    wait(90m)
    dig.move_space("annex", beyond: "shaft")
    tab = open_day(dig, 1)
    expect tab.attribute(css("[data-space=Shaft] .load"), "aria-label")
      == "3 of 4 from 12:30 to 14:00"
    expect shaft_at(tab, 12, 15) == "0 of 4" and shaft_at(tab, 12, 30) == "3 of 4"
    tab.close()
    expect in_the_week(dig, "Shaft") == "3 of 4"
    wait(30m)
    dig.alter("shaft", (edit space) => space.limit = 3)
    expect in_the_week(dig, "Shaft") == "3 of 3"
    expect shaft_at(open_day(dig, 1), 12, 45) == "3 of 4"
  })
}

test "a day that has no work keeps its limits too, even if work comes and goes" {
  set_time_limit(2m)
  play(() => {
    dig = small_dig()
    wait(48h)
    dig.alter("shaft", (edit space) => space.limit = 2)
    work = dig.placed(crew(1, "crypt", 14, 15))
    key = dig.book(dig.director, march(3), work)
    before = open_day(dig, 3)
    expect shaft_at(before, 10, 45) == "0 of 4"
    before.close()
    dig.director.send(Server.bookings.cancel(key, Seen.of(work)))

    // This change is in the very first minute of Friday.
    wait(37h)
    dig.alter("shaft", (edit space) => space.limit = 3)
    tab = open_day(dig, 3)
    expect shaft_at(tab, 10, 45) == "0 of 4" and shaft_at(tab, 11, 0) == "0 of 2"
    expect [2, 3, 4, 5].map(day => in_the_week(dig, "Shaft", day: day))
      == ["0 of 4", "0 of 2", "0 of 2", "0 of 3"]
  })
}
