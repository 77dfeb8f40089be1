// Reads every figure off the screens after a drawn run of requests, and compares it with a count
// that share/model.tests makes minute by minute. By then spaces have been moved, added and removed.
import test_tabs { BrowserTab, css }
import time { Date }
import server/scenarios
import ../share/model { Model, heads }
import ../share/site_time { clock, short_date }
import ./long_run { Night, Run }
import ./main { play }
import ./requests { days_after }

with scenarios, test_tabs

// One room's load and limit at each minute of a day, by the plan that was in force in that minute.
// `tag` is what its label says of the people who are checked in.
data Column { name: Text, limits: List<Int>, loads: List<Int>, is_blocked: List<Bool>, tag: Text }

fn columns(model: Model, date: Date) -> List<Column> {
  (plans, works) = (List.filled_by(1440, it => model.rooms_at(date, it)), model.works_on(date))
  model.rooms_on(date).keys().map(name => {
    blockers = works.filter(work => work.blocks and work.space_id == name)
    Column {
      name,
      limits: plans.map(rooms => rooms.get(name)?.limit else 0),
      loads: List.filled_by(1440, minute => heads(plans[minute], works, name, minute)),
      is_blocked: List.filled_by(1440, minute => blockers.any(it => it.from <= minute < it.to)),
      tag: if date == model.today { tag_of(model, name) } else { "" },
    }
  })
}

fn tag_of(model: Model, name: Str) -> Text {
  count = heads(model.rooms, model.underground(), name, model.minute)
  if count == 0 { return "" }
  has_overdue = model.underground(only_overdue: true).any(work => work.space_id == name)
  ", {count} checked in{if has_overdue { ", a crew is overdue" } else { "" }}"
}

fn Column.highest(self, from: Int, to: Int) -> Text {
  var last = from
  for minute in from..to {
    if @loads[minute] >= @loads[last] { last = minute }
  }

  "{@loads[last]} of {@limits[last]}"
}

fn check_diagram(tab: BrowserTab, day: [Column], from: Int, to: Int) {
  expect tab.count(css("g.space")) == day.size
  for it in day {
    blocked = if it.is_blocked[from..to].has(true) { ", blocked" } else { "" }
    label: Text = "{it.name}, {it.highest(from, to)}{blocked}{it.tag}"
    expect tab.texts(css("g[aria-label='{label}'] .figure")) == [it.highest(from, to)]
  }
}

fn check_timeline(tab: BrowserTab, day: [Column]) {
  for it in day {
    row: Text = "[data-space='{it.name}']"
    var from = 0, stretches = 0
    for to in 1..=1440 {
      (load, limit) = (it.loads[from], it.limits[from])
      if it.loads.get(to) == load and it.limits.get(to) == limit { continue }
      if load > 0 {
        label: Text = "{load} of {limit} from {clock(from)} to {clock(to)}"
        expect tab.texts(css("{row} .load[aria-label='{label}']")) == ["{load}"]
        stretches += 1
      }

      from = to
    }

    expect tab.count(css("{row} .load")) == stretches
  }
}

fn check_day(run: Run, date: Date) {
  (tab, day) =
    (run.dig.director.open_tab("/tombs/{run.dig.tomb_id}?date={date}"), columns(run.model, date))
  works = run.model.works_on(date)
  expect tab.is_visible("No spaces yet") == day.is_empty()
  if day.is_empty() { return tab.close() }
  check_timeline(tab, day)
  expect tab.texts(css("a.bar")).sorted() == works.map(it => "{it.crew} · {it.purpose}").sorted()
  if date == run.model.today {
    check_diagram(tab, day, run.model.minute, run.model.minute + 1)
  }

  waits = run.model.spells.filter(it => it.date == date).map(it => it.minute)
  for minute in Set.of(
    (works.map(work => Int(work.to)) + waits).map(it => min(it / 15 * 15, 1425))
  ) {
    // The slider may be resting on this step already, while it shows the very minute that it is.
    if tab.value("Time of day") == "{minute}" { tab.type("Time of day", "{(minute + 15) % 1440}") }
    tab.type("Time of day", "{minute}")
    expect tab.is_visible("Load at {clock(minute)}")
    check_diagram(tab, day, minute, minute + 1)
  }

  tab.click("Whole day")
  check_diagram(tab, day, 0, 1440)
  tab.close()
}

fn check_week(run: Run, date: Date) {
  (tab, day) = (
    run.dig.director.open_tab("/tombs/{run.dig.tomb_id}/week?date={date}"),
    columns(run.model, date),
  )
  expect tab.count(css("[data-date='{date}'] .peak")) == day.size
  for it in day {
    label: Text = "{it.name} on {short_date(date)}, {it.highest(0, 1440)}"
    expect tab.texts(css(".peak[aria-label='{label}']")) == [it.highest(0, 1440)]
  }

  expect tab.count(css(".over")) == 0
  expect tab.texts(css("[data-date='{date}'] .job b")).sorted()
    == run.model.works_on(date).map(it => "{clock(it.from)}–{clock(it.to)} · {it.crew}").sorted()
  tab.close()
}

fn check_head_count(run: Run) {
  (tab, now) = (run.dig.director.open_tab("/"), run.model.minute)
  expected = run.model.crews.count(
    it => it.status is :absent and it.date == run.model.today and it.work.from <= now < it.work.to
  )
  expect tab.texts(css(".head-count strong"))
    == ["{run.model.underground().sum(work => work.crew)}"]
  expect tab.count(css(".tomb-card .badge", text: "Expected")) == expected
  tab.close()
}

test "every figure on the screens is the model's" {
  set_time_limit(5m)
  (night, seed) = (each(Night.all), each<u32>(2, 3))
  play(() => {
    var run = Run(night)
    _ = run.go_on(seed, 150)
    check_head_count(run)
    for later in -1..=1 {
      check_day(run, days_after(run.model.today, later))
      check_week(run, days_after(run.model.today, later))
    }
  })
}
