// These tests break each rule in `State.rules` on purpose. The mutations never do, so nothing else
// would notice if a rule were weakened or removed.
import ../share/check_ins { Addition, Stamp }
import ../share/plan { altered, small_plan }
import ../share/schedule { crew, day_of }
import ../share/site_time { march }
import ../share/work { CrewSize, Work }

// 11:00 in Egypt on 1 March.
fn eleven() -> Moment { march(1).start_of_day() + 9h }

// Returns whether the rules let `user_id` make this edit, when the time is `later` than 11:00.
fn is_allowed(
  before: State,
  user_id: Str,
  role: Role = :member,
  later: Duration = 0s,
  make_edit: fn(edit State),
) -> Bool {
  var after = copy before, tx = saved_state.fake_tx(user_id, eleven() + later, role.rank())
  make_edit(edit after)
  saved_state.run_rules(before, after, edit tx)
  tx.broken_rule is none  // It's an Error, whose text() is the rule's message, or else its name.
}

fn small_tomb() -> Tomb { Tomb { name: "TT 99", plan: small_plan() } }

// One tomb, with its `day` for 1 March and a crew that's `inside`.
fn state_of(tomb: Tomb, day: Schedule? = none, inside: CheckIn? = none) -> State {
  var db = State {}
  db.tombs.insert("tomb", tomb)
  if day is some(it) { db.days.insert(("tomb", march(1)), it) }
  if inside is some(it) { db.inside.insert("tomb", [it]) }
  db
}

// At 11:00, Ann has work under way and more still to come.
fn today() -> Schedule { day_of([crew(2, "crypt", 10, 13), crew(2, "annex", 14, 15)]) }

// Ann has that work and a notice, and nobody has checked in.
fn booked(is_sample: Bool = false) -> State {
  var db = state_of(Tomb { ..small_tomb(), is_sample }, today())
  db.notices.insert(("ann", "1"), Private("ann", Notice { text: "Canceled" }))
  db
}

test "only staff can set someone else's name" {
  expect is_allowed(booked(), "ann", current => current.names.put("ann", "Ann"))
  expect not is_allowed(booked(), "bo", current => current.names.put("ann", "Ann"))
  expect is_allowed(booked(), "bo", :deputy, current => current.names.put("ann", "Ann"))
}

test "nobody takes someone else's name, or one that differs only in case or in what doesn't show" {
  (role, taker) = (each(Role.deputy, Role.director), each("ann", "bo"))
  name =
    each("Zoë Ali", "ZOË ALI", " Zoë  Ali", "Zoe\u{308} Ali", "Zoë\u{a0}A\u{200b}li", "Zoë Aly")
  allowed = is_allowed(booked(), "dee", role, db => {
    db.names.put("ann", "Zoë Ali")
    db.names.put(taker, name)
  })

  expect allowed == (taker == "ann" or name == "Zoë Aly")
}

test "only a director changes a tomb or its plan" {
  role = each(Role.all)
  expect is_allowed(booked(), "ann", role, db => db.tombs.put("new", Tomb { name: "KV 5" }))
    == (role is :director)
}

test "every space has a way out" {
  outer = each("stairs", "crypt")
  tomb = Tomb { name: "KV 5", plan: altered("shaft", (edit space) => space.entered_from = outer) }
  expect is_allowed(booked(), "ann", :director, db => db.tombs.put("new", tomb))
    == (outer == "stairs")
}

test "no limit is exceeded, and nobody is shut in" {
  (size, blocks) = (each(1, 2), each(false, true))
  day = day_of([crew(3, "crypt", 8, 10), crew(size, "shaft", 9, 11, blocks: blocks)])
  expect is_allowed(booked(), "ann", db => db.days.put(("tomb", march(2)), day))
    == (size == 1 and not blocks)
}

fn may_edit_today(
  user_id: Str,
  role: Role,
  later: Duration = 0s,
  make_edit: fn(edit List<Booking>),
) -> Bool {
  var day = today()
  make_edit(edit day.bookings)
  is_allowed(booked(), user_id, role, later: later, db => db.days.put(("tomb", march(1)), day))
}

test "a booking is its leader's, though staff may cancel or end it" {
  role = each(Role.all)
  expect may_edit_today("ann", role, (edit it) => it[1].work.crew = 3)
  expect not may_edit_today("bo", role, (edit it) => it[1].work.crew = 3)
  expect not may_edit_today("ann", role, (edit it) => it[1].leader_id = "bo")
  expect not may_edit_today("bo", role, (edit it) => it[0].work.to = 14 * 60)
  expect may_edit_today("bo", role, (edit it) => it[0].work.to = 11 * 60) == (role is not :member)
  expect may_edit_today("bo", role, (edit it) => it.truncate(1)) == (role is not :member)
}

test "time that's been spent inside is never rewritten" {
  expect not may_edit_today("ann", :director, (edit it) => it.clear())
  expect not may_edit_today("ann", :director, (edit it) => it[0].work.crew = 1)
  expect not may_edit_today("ann", :director, (edit it) => it[0].work.to = 11 * 60 - 1)
  expect not may_edit_today("ann", :director, (edit it) => it[1].work.from = 11 * 60 - 1)
  expect may_edit_today("ann", :member, (edit it) => it[1].work.from = 11 * 60)
}

test "work can be described anew or go on for longer, but only until it's over" {
  later = each(119m, 2h)
  is_over = later == 2h
  expect may_edit_today("ann", :director, later: later, (edit it) => it[0].work.purpose = "Digging")
    != is_over
  expect may_edit_today("ann", :director, later: later, (edit it) => it[0].work.trade = :excavation)
    != is_over
  expect may_edit_today("ann", :director, later: later, (edit it) => it[0].work.to = 14 * 60)
    != is_over
}

test "a day that's over keeps its plan" {
  (later, plan) = (each(12h + 59m, 13h), altered("annex", (edit space) => space.name = "Store"))
  allowed = is_allowed(booked(), "ann", :director, later: later, db => {
    db.tombs.put("tomb", Tomb { name: "TT 99", plan })
    db.days.put(("tomb", march(1)), Schedule { ..today(), plan })
  })

  expect allowed == (later < 13h)
}

test "a day that's over can't be excused from its limits" {
  day = Schedule { ..today(), since: 1440 }
  expect not is_allowed(booked(), "ann", later: 13h, db => db.days.put(("tomb", march(1)), day))
}

// The rules above find a booking by what's in it, so they would take a copy for the original.
test "a booking can't be doubled, in the past or in someone else's name" {
  (user_id, at) = (each("ann", "bo"), each(0, 1))
  expect not may_edit_today(user_id, :member, (edit it) => it.push(today().bookings[at]))
}

test "today and every later day follow the tomb's current plan, which binds at once" {
  plan = altered("shaft", (edit space) => space.limit = 9)
  (changes_tomb, changes_day, since) = (each(false, true), each(false, true), each(660, 661))
  allowed = is_allowed(booked(), "ann", :director, db => {
    if changes_tomb { db.tombs.put("tomb", Tomb { name: "TT 99", plan }) }
    if changes_day {
      db.days.put(("tomb", march(1)), Schedule { ..today(), plan, since })
    }
  })

  expect allowed == (changes_tomb == changes_day and not (changes_day and since > 660))
}

test "a day's first booking finds its plan bound from the tomb's last change, and no later" {
  since = each(14 * 60, 14 * 60 + 1)
  formers = [FormerSpace { id: "annex", space: none, date: march(1), until: 14 * 60 }]
  before = state_of(Tomb { ..small_tomb(), formers })
  day = Schedule { ..day_of([crew(2, "annex", 15, 16)]), since }
  expect is_allowed(before, "ann", db => db.days.put(("tomb", march(1)), day)) == (since == 14 * 60)
}

test "nobody is added to minutes that no plan binds, as after the server's clock is set back" {
  before = state_of(small_tomb(), Schedule { ..today(), since: 14 * 60 })
  (at, from, to) = each((0, 10, 12), (0, 10, 14), (1, 13, 15), (1, 14, 16))
  allowed = is_allowed(before, "ann", db => {
    _ = db.days.update(("tomb", march(1)), day => {
      day.bookings[at].work = Work { ..day.bookings[at].work, from: from * 60, to: to * 60 }
    })
  })

  expect allowed == (to == 12 or from == 14)
}

test "no work is booked more than 365 days after today in Egypt" {
  (days, later) = (each(365, 366, 367, 30_000), each(12h + 59m, 13h))
  date = march(1).plus_days(days) else panic("it's within a century")
  expect is_allowed(booked(), "ann", later: later, db => db.days.put(("tomb", date), today()))
    == (days == 365 or (days == 366 and later == 13h))
}

// Gives Ann this many more bookings, with `a_day` of them on each day from 2 March.
fn book_ahead(edit db: State, count: Int, a_day: Int) {
  for first in 0..count by a_day {
    works = List.filled_by(min(a_day, count - first), i => {
      Work { ..crew(1, "hall", 0, 1), from: i, to: i + 1 }
    })

    date = march(2).plus_days(first / a_day) else panic("it's within a few years")
    db.days.put(("tomb", date), day_of(works))
  }
}

test "nobody books more than their share, however it's spread over the days to come" {
  (total, a_day, later) = (each(2000, 2001, 2003), each(6, 7, 100), each(0s, 13h))

  // Her two bookings on 1 March count until that day is over.
  counted = if later == 0s { total } else { total - 2 }
  expect is_allowed(booked(), "ann", later: later, db => book_ahead(edit db, total - 2, a_day))
    == (counted <= 2000)
}

test "someone who is already over their share can still cancel" {
  var before = state_of(small_tomb())
  book_ahead(edit before, 2010, 1)
  expect is_allowed(before, "ann", db => db.days.remove(("tomb", march(2))))
}

expect not is_allowed(booked(), "ann", :director, db => db.tombs.remove("tomb"))

test "only a sample's past can be erased, and only with the sample itself" {
  (is_sample, removes_tomb) = (each(false, true), each(false, true))
  allowed = is_allowed(booked(is_sample: is_sample), "ann", :director, db => {
    db.days.remove(("tomb", march(1)))
    if removes_tomb { db.tombs.remove("tomb") }
  })

  expect allowed == (is_sample and removes_tomb)
}

test "a tomb never goes with someone else's crew inside, or without a notice to its leader" {
  (remover, told) = (each("ann", "dee"), each("ann", "bo"))

  // It's the last minute of Ann's first crew, between the two, the first of her second, or Tuesday.
  (later, is_inside) = each((119m, true), (2h, false), (3h, true), (24h, false))
  allowed = is_allowed(booked(is_sample: true), remover, :director, later: later, db => {
    db.days.remove(("tomb", march(1)))
    db.tombs.remove("tomb")
    db.notices.put((told, "2"), Private(told, Notice { text: "Removed" }))
  })

  expect allowed == (remover == "ann" or (told == "ann" and not is_inside))
}

test "a real tomb never becomes a sample" {
  tomb = Tomb { name: "TT 99", plan: small_plan(), is_sample: true }
  expect not is_allowed(booked(), "ann", :director, db => db.tombs.put("tomb", tomb))
}

test "only its reader can dismiss a notice" {
  user_id = each("ann", "bo")
  expect is_allowed(booked(), user_id, :director, db => db.notices.remove(("ann", "1")))
    == (user_id == "ann")
}

test "a notice is filed under its reader" {
  (user_id, notice) = (each("ann", "bo"), Private("ann", Notice { text: "Cut short" }))
  expect is_allowed(booked(), "dee", db => db.notices.put((user_id, "2"), notice))
    == (user_id == "ann")
}

// ## Checking in and out

// Ann's crew in the crypt, checked in by her at 11:00.
fn in_the_crypt() -> CheckIn {
  CheckIn {
    date: march(1),
    id: "0",
    leader_id: "ann",
    space_id: "crypt",
    blocks: false,
    first_heads: 2,
    entered: Stamp { at: eleven(), by_id: "ann" },
  }
}

fn may_check_in(user_id: Str, role: Role = :member, alter: fn(edit CheckIn)) -> Bool {
  var crew = in_the_crypt()
  alter(edit crew)
  is_allowed(booked(), user_id, role, db => db.inside.put("tomb", [crew]))
}

test "a crew checks in once, in its own time, by its leader or staff" {
  role = each(Role.all)
  expect may_check_in("ann", role, (edit it) => it.first_heads = 1)
  expect may_check_in("bo", role, (edit it) => it.entered.by_id = "bo") == (role is not :member)
  expect not may_check_in("bo", role, (edit _) => {})
  expect not may_check_in("ann", role, (edit it) => it.first_heads = 3)
  expect not may_check_in("ann", role, (edit it) => it.space_id = "annex")
  expect not may_check_in("ann", role, (edit it) => it.blocks = true)
  expect not may_check_in("ann", role, (edit it) => it.leader_id = "bo")
  expect not may_check_in("ann", role, (edit it) => it.entered.at = it.entered.at - 1m)
  expect not may_check_in("ann", role, (edit it) => (it.id, it.space_id) = ("1", "annex"))
  expect not is_allowed(booked(), "ann", db => db.inside.put("tomb", [
    in_the_crypt(), in_the_crypt(),
  ]))
}

// Ann's only crew is booked in a sample from 11:00 to 13:00, and has checked in.
fn checked_in() -> State {
  state_of(
    Tomb { ..small_tomb(), is_sample: true },
    day_of([crew(2, "crypt", 11, 13)]),
    inside: in_the_crypt(),
  )
}

test "a checked-in crew's work isn't canceled or moved, even in its first minute" {
  (works, is_fair) = each<(List<Work>, Bool)>(
    ([crew(2, "crypt", 11, 14)], true),
    ([], false),
    ([crew(2, "annex", 11, 13)], false),
    ([crew(2, "crypt", 12, 13)], false),
    ([crew(3, "crypt", 11, 13)], false),
    ([crew(2, "crypt", 11, 13, blocks: true)], false),
  )

  expect is_allowed(
    checked_in(),
    "ann",
    :director,
    db => db.days.put(("tomb", march(1)), day_of(works)),
  ) == is_fair
}

// Has `by_id` check that crew out at noon.
fn check_out(edit db: State, by_id: Str, alter: fn(edit Visit)) {
  left = Stamp { at: eleven() + 1h, by_id }
  var visit = Visit { check_in: in_the_crypt(), left, minutes_overdue: 0 }
  alter(edit visit)
  db.inside.remove("tomb")
  db.visits.put(("tomb", march(1), "0"), visit)
}

test "a crew stays checked in, just as it was, until it's checked out" {
  later = each(0s, 48h)
  expect not is_allowed(
    checked_in(),
    "ann",
    :director,
    later: later,
    db => db.inside.remove("tomb"),
  )
  expect not is_allowed(checked_in(), "ann", :director, later: later, db => {
    db.inside.put("tomb", [CheckIn { ..in_the_crypt(), first_heads: 1 }])
  })
}

fn may_check_out(user_id: Str, role: Role, alter: fn(edit Visit)) -> Bool {
  is_allowed(checked_in(), user_id, role, later: 1h, db => check_out(edit db, user_id, alter))
}

test "a check-out is recorded truly, by its leader or staff" {
  role = each(Role.all)
  expect may_check_out("ann", role, (edit _) => {})
  expect may_check_out("bo", role, (edit _) => {}) == (role is not :member)
  expect not may_check_out("ann", role, (edit it) => it.left.by_id = "bo")
  expect not may_check_out("ann", role, (edit it) => it.left.at = it.left.at - 1m)
  expect not may_check_out("ann", role, (edit it) => it.check_in.first_heads = 1)
}

type Afterthought = nothing | erase | recount | go_in_again | cancel | extend

// The clock has gone back to 11:00, so no rule about the past is in the way.
test "once a crew is out, neither its record nor its booking changes" {
  afterthought = each(Afterthought.all)
  key: (Text, Date) = ("tomb", march(1))
  var before = state_of(small_tomb(), day_of([crew(2, "crypt", 11, 12)]))
  check_out(edit before, "ann", (edit _) => {})
  allowed = is_allowed(before, "ann", db => match afterthought {
    :nothing => {}
    :erase => db.visits.remove(("tomb", march(1), "0"))
    :recount => check_out(edit db, "ann", (edit it) => it.check_in.first_heads = 1)
    :go_in_again => db.inside.put("tomb", [in_the_crypt()])
    :cancel => db.days.remove(key)
    :extend => db.days.put(key, day_of([crew(2, "crypt", 11, 13)]))
  })

  expect allowed == (afterthought is :nothing)
}

test "a day with an old plan can change only by the time that a check-out frees" {
  (to, checks_out) = (each(12, 14), each(false, true))
  tomb = Tomb { name: "TT 99", plan: altered("annex", (edit space) => space.limit = 1) }
  before = state_of(tomb, day_of([crew(2, "crypt", 11, 13)]), inside: in_the_crypt())
  allowed = is_allowed(before, "ann", later: 1h, db => {
    db.days.put(("tomb", march(1)), day_of([crew(2, "crypt", 11, to)]))
    if checks_out {
      check_out(edit db, "ann", (edit _) => {})
    }
  })

  expect allowed == (checks_out and to == 12)
}

test "checked-in people exceed no limit and aren't shut in, by a check-in or by a plan" {
  (heads, blocks, limit) = (each(2, 3), each(false, true), each(4, 3))
  second = CheckIn {
    ..in_the_crypt(),
    date: march(2),
    space_id: "shaft",
    blocks,
    first_heads: heads,
    entered: Stamp { at: march(2).start_of_day() + 9h, by_id: "ann" },
  }

  plan = altered("shaft", (edit space) => space.limit = limit)
  allowed = is_allowed(checked_in(), "ann", :director, later: 24h, db => {
    db.tombs.put("tomb", Tomb { name: "TT 99", plan, is_sample: true })
    day = day_of([crew(heads, "shaft", 11, 12, blocks: blocks)])
    db.days.put(("tomb", march(2)), Schedule { ..day, plan })
    db.inside.put("tomb", [in_the_crypt(), second])
  })

  expect allowed == (heads == 2 and not blocks and limit == 4)
}

test "a plan keeps room for a crew that has been inside since yesterday" {
  limit = each(1, 2)
  plan = altered("hall", (edit space) => space.limit = limit)
  tomb = Tomb { name: "TT 99", plan, is_sample: true }
  expect is_allowed(checked_in(), "dee", :director, later: 24h, db => db.tombs.put("tomb", tomb))
    == (limit == 2)
}

test "no plan puts an overdue crew behind blocking work that's under way" {
  (from, blocks, outer) = (each(11, 12), each(false, true), each("annex", "hall"))
  plan = altered("crypt", (edit space) => space.entered_from = outer)
  allowed = is_allowed(checked_in(), "ann", :director, later: 24h, db => {
    db.tombs.put("tomb", Tomb { name: "TT 99", plan, is_sample: true })
    day = day_of([crew(1, "annex", from, 13, blocks: blocks)])
    db.days.put(("tomb", march(2)), Schedule { ..day, plan })
  })

  expect allowed == (from == 12 or not blocks or outer == "hall")
}

test "a tomb isn't removed while anyone is checked in, even if they're checked out with it" {
  checks_out = each(false, true)
  expect not is_allowed(checked_in(), "ann", :director, later: 1h, db => {
    if checks_out {
      check_out(edit db, "ann", (edit _) => {})
    }

    db.days.remove(("tomb", march(1)))
    db.tombs.remove("tomb")
  })
}

// ## Latecomers

// People who join this much later than 11:00.
fn late(heads: CrewSize, later: Duration, by_id: Text = "ann") -> Addition {
  Addition { heads, entered: Stamp { at: eleven() + later, by_id } }
}

fn joined_by(additions: List<Addition>) -> CheckIn {
  CheckIn { ..in_the_crypt(), first_heads: 1, additions }
}

expect not may_check_in("ann", (edit it) => it = joined_by([late(1, 0m)]))

// Ann booked 4 from 11:00 to 13:00, in a tomb with room for more. One went in at once, and another
// at 11:30.
fn with_a_latecomer() -> State {
  plan = altered("shaft", (edit space) => space.limit = 6)
  day = Schedule { ..day_of([crew(4, "crypt", 11, 13)]), plan }
  state_of(Tomb { name: "TT 99", plan }, day, inside: joined_by([late(1, 30m)]))
}

fn may_add(user_id: Str, role: Role, later: Duration, addition: Addition) -> Bool {
  is_allowed(with_a_latecomer(), user_id, role, later: later, db => {
    db.inside.put("tomb", [joined_by([late(1, 30m), addition])])
  })
}

test "latecomers join within the booked time and size, by the leader or staff, and at that minute" {
  role = each(Role.all)
  expect may_add("ann", role, 119m, late(2, 119m))
  expect may_add("bo", role, 60m, late(1, 60m, "bo")) == (role is not :member)
  expect not may_add("ann", role, 120m, late(1, 120m))
  expect not may_add("ann", role, 60m, late(3, 60m))
  expect not may_add("ann", role, 60m, late(1, 59m)) and not may_add("ann", role, 60m, late(1, 61m))
  expect not may_add("ann", role, 60m, late(1, 60m, "bo"))

  // The clock has gone back to before the last addition.
  expect may_add("ann", role, 10m, late(1, 30m)) and not may_add("ann", role, 10m, late(1, 10m))
}

test "an addition changes nothing that was recorded before it, and doubles no crew" {
  added = joined_by([late(1, 30m), late(1, 60m)])
  crews = each<List<CheckIn>>(
    [joined_by([])],
    [joined_by([late(2, 60m)])],
    [joined_by([late(1, 20m), late(1, 60m)])],
    [CheckIn { ..added, first_heads: 2 }],
    [joined_by([late(1, 30m)]), added],
  )

  expect not is_allowed(
    with_a_latecomer(),
    "ann",
    :director,
    later: 60m,
    db => db.inside.put("tomb", crews),
  )
}

test "a crew is checked out with all of its latecomers, and never before the last went in" {
  (keeps_them, leaves_one_in, out_at) = (each(false, true), each(false, true), each(10m, 30m))
  allowed = is_allowed(with_a_latecomer(), "ann", :director, later: 10m, db => {
    check_out(edit db, "ann", (edit visit) => {
      visit.check_in = joined_by(if keeps_them { [late(1, 30m)] } else { [] })
      visit.left = late(1, out_at).entered
    })

    if leaves_one_in {
      db.inside.put("tomb", [joined_by([late(1, 30m), late(1, 30m)])])
    }
  })

  expect allowed == (keeps_them and not leaves_one_in and out_at == 30m)
}
