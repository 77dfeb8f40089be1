import test_tabs { css }
import server/scenarios { wait }
import ../share/schedule { crew }
import ../share/site_time { march }
import ./calendar
import ./main { play }
import ./mission { check_out, small_dig }
import ./people { invited_member }

with scenarios, test_tabs

test "the first screen counts who's inside now" {
  play(() => {
    (dig, ann) = (small_dig(), invited_member("ann"))
    keys = [
      dig.go_in(ann, crew(3, "crypt", 11, 12)),
      dig.go_in(dig.director, crew(2, "annex", 11, 13)),
    ]
    _ = dig.book(ann, march(1), crew(5, "hall", 14, 15))
    _ = dig.book(ann, march(2), crew(4, "hall", 11, 12))
    tab = ann.open_tab("/")
    expect tab.is_visible("5 spaces · 3 crews today")
      and tab.texts(css(".head-count strong")) == ["5"]
    expect tab.texts(css(".tomb-card li small")) == ["3 people · ann", "2 people · Director"]
    expect tab.count(css(".occupancy [style*='100%']")) == 8
    expect tab.count(css(".occupancy [style*='40%']")) == 4
    tab.close()

    wait(2h)
    for key in keys { check_out(dig.director, key) }
    expect ann.open_tab("/").is_visible("The next crew goes in at 14:00.")
  })
}

test "the first screen moves on to the next day at midnight" {
  play(() => {
    dig = small_dig()
    _ = dig.book(dig.director, march(2), crew(4, "hall", 0, 1))
    wait(12h + 59m)
    tab = dig.director.open_tab("/")
    expect tab.is_visible("No more work is booked today.")
    wait(2m)
    expect tab.texts(css(".tomb-card .badge")) == ["Expected"] and tab.is_visible("out by 01:00")
    tab.click("Check in Director's crew in Hall")
    expect tab.texts(css(".head-count strong")) == ["4"]
  })
}

test "a member's own work is listed soonest first, without what's over or someone else's" {
  play(() => {
    (dig, ann) = (small_dig(), invited_member("ann"))
    for (day, hour) in [(9, 7), (1, 11), (2, 9), (2, 8), (1, 15), (3, 10), (4, 12)] {
      _ = dig.book(ann, march(day), crew(1, "crypt", hour, hour + 1))
    }

    _ = dig.book(dig.director, march(2), crew(2, "annex", 6, 7))
    wait(1h)
    tab = ann.open_tab("/")
    expect tab.texts(css(".my-work h3")) == ["Today", "Tue 2 Mar", "Wed 3 Mar", "Thu 4 Mar"]
    tab.click("Show all 6")
    expect tab.texts(css(".crew > span:not(.badges)")).map(line => Text(line.first_bytes(5)))
      == ["15:00", "08:00", "09:00", "10:00", "12:00", "07:00"]
  })
}

test "the server's time stays the same through each minute" {
  play(() => {
    ann = invited_member("ann")
    wait(each(61s, 100s))
    expect ann.send(Server.calendar.server_time()) == march(1).start_of_day() + 9h + 1m
  })
}
