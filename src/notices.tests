import calls { Seen }
import test_tabs
import server/scenarios { becomes_true }
import ../share/schedule { crew }
import ../share/site_time { march }
import ./main { play }
import ./mission { small_dig }
import ./bookings
import ./people { invited_member }

test "a leader alone is told that someone else canceled their booking" with scenarios, test_tabs {
  play(() => {
    (dig, ann) = (small_dig(), invited_member("ann"))
    (tab, work) = (ann.open_tab("/"), dig.placed(crew(2, "crypt", 8, 10)))
    for canceler in [copy ann, copy dig.director] {
      canceler.send(Server.bookings.cancel(dig.book(ann, march(2), work), Seen.of(work)))
    }

    told = "Director canceled your booking “Measuring” in TT 99 (Tue 2 Mar, 08:00–10:00)."
    [notice] = ann.send(Server.notices.mine()) else panic("there should be just one")
    expect dig.director.send(Server.notices.mine()).is_empty()
    dig.director.send(Server.notices.dismiss(notice.id))
    expect becomes_true(15s, () => tab.is_visible(told))
    tab.click("Dismiss")
    expect not tab.is_visible(told)
  })
}
