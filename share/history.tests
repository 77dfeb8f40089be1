import ./plan { altered, small_plan }
import ./site_time { march }

fn with_shaft(limit: Int) -> Plan { altered("shaft", (edit space) => space.limit = limit) }

fn at(minute: Minute) -> SiteTime { SiteTime { date: march(1), minute } }

test "a change is in force from its own minute, and of two in one minute, the second is" {
  var formers = with_change([], small_plan(), with_shaft(3), at(600))
  formers = with_change(formers, with_shaft(3), with_shaft(2), at(600))
  formers = with_change(formers, with_shaft(2), with_shaft(1), at(700))
  expect [599, 600, 699, 700].map(it => Int(plan_at(with_shaft(1), formers, it).limit_of("shaft")))
    == [4, 2, 2, 1]
}

test "adding spaces and removing them can be undone" {
  (was, plan) = each((Plan {}, small_plan()), (small_plan(), Plan {}))
  expect undone(plan, with_change([], was, plan, at(600))) == was
}

test "a change that's ahead of a clock that was set back takes effect with the next one" {
  ahead = each(at(700), SiteTime { date: march(2), minute: 60 })
  first = with_change([], small_plan(), with_shaft(3), ahead)
  formers = with_change(first, with_shaft(3), with_shaft(3), at(600))
  expect formers.map(it => (it.date, Int(it.until))) == [(march(1), 600)]
  expect plan_at(with_shaft(3), formers, 599) == small_plan()
}
