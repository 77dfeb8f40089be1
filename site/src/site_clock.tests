// A scene's tabs share the server's clock, so these use a fake server that has its own.
import test_server { TestRequest, TestResponse }
import test_tabs { BrowserTab, css, open_tab, wait }
import ../../share/site_time { SiteTime, clock, long_date }

// Its clock is this far `ahead` of the device's. A crew of three is booked for this hour.
type FakeServer { ahead: Duration }

FakeServer is Server {
  fn handle(edit self, request: TestRequest) -> TestResponse? {
    server_time = Clock.now() + @ahead
    body: Text = match request.path[..] {
      "/_calls/account/my_name" => `"Ann"`
      "/_calls/account/is_staff" | "/_calls/account/is_director" => "false"
      "/_calls/notices/mine" | "/_calls/overview/my_work" | "/_calls/overview/overdue" => "[]"
      "/_calls/overview/tombs_today" => tombs_at(SiteTime(server_time))
      "/_calls/calendar/server_time" => "\"{server_time}\""
      else => return none
    }

    TestResponse { status: 200, body, headers: [("content-type", "application/json")] }
  }
}

const one_tomb = `
  [{"id": "t", "name": "TT 99", "day": {"date": "DATE", "schedule": {"plan": {"spaces": {}}},
    "entries": [{"key": {"tomb_id": "t", "date": "DATE", "id": "b"},
      "work": {"space_id": "s", "from": FROM, "to": TO, "crew": 3, "blocks": false,
        "trade": "survey", "purpose": "Measuring"},
      "space_name": "Crypt", "leader": "Bo", "attendance": "not_checked_in",
      "may_change": false, "may_repeat": false, "may_stop": false, "may_check": false}]},
    "inside": []}]
  `

fn tombs_at(at: SiteTime) -> Text {
  from = at.minute / 60 * 60
  one_tomb.replace("DATE", "{at.date}").replace("FROM", "{from}").replace("TO", "{from + 60}")
}

test "a device that's an hour slow or a minute fast still shows who's expected" with test_tabs {
  with Server = FakeServer { ahead: each(1h, -1m) } {
    tab = open_tab("/")
    expect tab.texts(css(".tomb-card li :is(small, .badge)")) == ["3 people · Bo", "Expected"]
  }
}

fn shows_time(tab: BrowserTab, moment: Moment) -> Bool {
  at = SiteTime(moment)
  tab.is_visible("{long_date(at.date)}, {clock(at.minute)} in Egypt")
}

type MinutesAhead = Int where -3000 <= it <= 3000

test "the page keeps the server's time, even once it's offline" (minutes: MinutesAhead)
    with test_tabs {
  with Server = FakeServer { ahead: 1m * minutes } {
    tab = open_tab("/")
    expect tab.texts(css(".tomb-card li :is(small, .badge)")) == ["3 people · Bo", "Expected"]
    expect shows_time(tab, Clock.now() + 1m * minutes)
    tab.set_network(:offline)
    wait(1m + 15s)
    expect shows_time(tab, Clock.now() + 1m * minutes)
  }
}
