// A message or a list that points to a booking has to say enough for its reader to find the day.
import calls { Seen }
import test_tabs { css }
import time { Date }
import server/scenarios
import ../share/schedule { crew }
import ../share/site_time { march }
import ./account { joined }
import ./bookings
import ./main { play }
import ./mission { small_dig }
import ./notices
import ./requests { days_after }

with scenarios, test_tabs

const months = "Jan Feb Mar Apr May Jun Jul Aug Sep Oct Nov Dec"

// Reads a day such as "Tue 2 Mar" as a person would in 2027, which is the year unless it has one.
fn day_meant(words: Str) -> Date? {
  parts = words.split(' ').list()
  month = try months.split(' ').list().find(try parts.get(2))
  year = try (parts.get(3) else "2027").to_int()
  Date.of(year, month + 1, try parts[1].to_int())
}

// The day in a message such as "… (Tue 2 Mar, 08:00–10:00) …".
fn day_in(message: Str) -> Date? { day_meant((try message.cut('(').1).cut(',').0) }

type DaysAhead = Int where 1 <= it <= 30_000

test "a refusal, a notice and one's own list each lead to a booking's day" (ahead: DaysAhead) {
  set_time_limit(2m)
  play(() => {
    (dig, ann, date) = (small_dig(), joined("ann"), days_after(march(1), ahead))
    work = dig.placed(crew(2, "crypt", 8, 10))
    key = dig.book(ann, date, work)
    expect ann.open_tab("/").texts(css(".my-work h3")).map(it => day_meant(it)) == [some(date)]
    expect dig.alter("shaft", (edit space) => space.limit = 0) fails e and day_in(e.message) == date
    dig.director.send(Server.bookings.cancel(key, Seen.of(work)))
    expect ann.send(Server.notices.mine()).map(it => day_in(it.text)) == [some(date)]
  })
}
