// How far ahead work can be booked. A message or a list that points to a booking also has to say
// enough for its reader to find the day.
import calls { Seen }
import test_tabs { css }
import time { Date }
import server/scenarios { kill, start, wait }
import ../share/schedule { crew }
import ../share/site_time { date_of, march }
import ./bookings
import ./main { play }
import ./mission { dig_booked_far_ahead, small_dig }
import ./notices
import ./people { invited_member }
import ./repeats
import ./requests { days_after }
import ./screens { open_booking, verdict }

with scenarios, test_tabs

const months = "Jan Feb Mar Apr May Jun Jul Aug Sep Oct Nov Dec"

// Reads a day such as "Tue 2 Mar" as a person would in 2027, which is the year unless it has one.
fn day_meant(words: Str) -> Date? {
  parts = words.split(' ').list()
  month = try months.split(' ').list().find(try parts.get(2))
  year = try (parts.get(3) else "2027").to_int()
  Date.of(year, month + 1, try parts[1].to_int())
}

// The day in a message such as "… (Tue 2 Mar, 08:00–10:00) …".
fn day_in(message: Str) -> Date? { day_meant((try message.cut('(').1).cut(',').0) }

type DaysAhead = Int where 1 <= it <= 30_000

test "a refusal, a notice and one's own list each lead to a booking's day" (ahead: DaysAhead) {
  set_time_limit(2m)
  play(() => {
    date = days_after(march(1), ahead)
    (dig, ann, key) = dig_booked_far_ahead(date, crew(2, "crypt", 8, 10))
    work = dig.placed(crew(2, "crypt", 8, 10))
    expect ann.open_tab("/").texts(css(".my-work h3")).map(it => day_meant(it)) == [some(date)]
    expect dig.alter("shaft", (edit space) => space.limit = 0) fails e and day_in(e.message) == date
    dig.director.send(Server.bookings.cancel(key, Seen.of(work)))
    expect ann.send(Server.notices.mine()).map(it => day_in(it.text)) == [some(date)]
  })
}

const last_day = "Work can be booked only as far ahead as Tuesday 29 February 2028."

test "work can be booked or repeated up to 365 days ahead, and no further" {
  play(() => {
    (dig, ann) = (small_dig(), invited_member("ann"))
    work = dig.placed(crew(2, "crypt", 8, 10))
    (leap_day, day_after) = (date_of("2028-02-29"), date_of("2028-03-01"))
    _ = dig.book(ann, leap_day, crew(1, "annex", 8, 10))
    for date in [day_after, date_of("2072-03-02")] {
      expect dig.book(ann, date, work) fails e and e.message == last_day
    }

    key = dig.book(ann, date_of("2028-02-28"), work)
    expect ann.send(Server.repeats.openings(key))[..2].map(it => it.refusal) == [none, last_day]
    expect ann.send(Server.repeats.repeat(key, Seen.of(work), [leap_day, day_after])) fails e
      and e.message == "Nothing was booked, because of Wed 1 Mar 2028. {last_day}"
    expect dig.listed(leap_day).size == 1 and dig.listed(day_after).is_empty()

    // It's now midnight in Egypt, though still 1 March in UTC.
    wait(13h)
    expect dig.book(ann, day_after, work) succeeds
  })
}

test "the form gives the last date before it's sent" {
  play(() => {
    dig = small_dig()
    tab = invited_member("ann").open_tab("/tombs/{dig.tomb_id}?date=2072-03-02")
    tab.click("Book work")
    tab.type("What's the work?", "Tracing")
    expect verdict(tab) == last_day and tab.is_disabled("Book")
    tab.type("Date", "2028-02-29")
    expect verdict(tab).starts_with("This fits.")
    tab.click("Book")
    expect dig.listed(date_of("2028-02-29")).size == 1
  })
}

test "a booking that's already further ahead stays, and can be changed or canceled" {
  set_time_limit(2m)
  play(() => {
    (dig, ann, key) = dig_booked_far_ahead(date_of("2072-03-02"), crew(2, "crypt", 8, 10))
    kill()
    start([])
    expect ann.open_tab("/").texts(css(".my-work h3")) == ["Wed 2 Mar 2072"]
    dig.alter("annex", (edit space) => space.limit = 4)
    tab = open_booking(ann, key)
    tab.click("Change")
    tab.type("Crew size", "3")
    tab.click("Save")
    expect dig.listed(key.date) == ["ann: 3 in Crypt, 08:00–10:00"]
    for button in ["Cancel booking", "Yes, cancel it"] { tab.click(button) }
    expect dig.listed(key.date).is_empty()
  })
}
