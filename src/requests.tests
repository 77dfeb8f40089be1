// Draws what the mission's people might ask for next. Times fall close to now and to each other, so
// that requests often meet, and often land on the very minute when an answer changes.
import random { Rng }
import time { Date }
import ../share/model { Crew, Model, Person, Request, Room }
import ../share/work { Trade, Work }

pub data Asked { asker: Person, request: Request }

pub fn pick<T: Copy>(edit rng: Rng, choices: [T]) -> T {
  rng.choice(choices) else panic("there's something to choose")
}

pub fn days_after(date: Date, days: Int) -> Date { date.plus_days(days) else panic("it's 2027") }

// `label` makes the new work or room unlike any other. Those are named in Arabic, so that a refusal
// shows whether it sets its names apart.
pub fn draw_request(edit rng: Rng, model: Model, label: Str) -> Asked {
  roll = rng.below(38)
  if roll >= 33 { return draw_addition(edit rng, model, label) }
  if roll >= 22 { return draw_check(edit rng, model, label, is_in: roll < 31) }
  if roll < 4 { return draw_plan_change(edit rng, model, label) }
  if roll < 11 or model.crews.is_empty() {
    date = days_after(model.today, pick(edit rng, [-1, 0, 0, 0, 0, 0, 1, 1, 1, 2, 366]))
    work = draw_work(edit rng, model, date, label)
    return Asked { asker: pick(edit rng, Person.all), request: :book(date, work) }
  }

  pressing = model.crews.filter(crew => crew.date == model.today and crew.work.to >= model.minute)
  inside = pressing.filter(crew => crew.work.from <= model.minute)
  late = inside.filter(crew => crew.status is :absent and crew.work.from < model.minute)
  group = pick(edit rng, [model.crews, pressing, inside, late].filter(it => not it.is_empty()))
  crew = pick(edit rng, group)
  asker = if rng.chance(0.7) { crew.leader } else { pick(edit rng, Person.all) }

  // The asker's screen may have missed a check-in.
  seen = Crew { ..crew, status: pick(edit rng, [crew.status, :absent]) }
  request: Request = match roll {
    11..=14 => :change(seen, draw_change(edit rng, model, crew, label))
    15 | 16 => :cancel(seen)
    17..=19 => :end(seen)
    else => {
      days = pick<List<Int>>(edit rng, [[1], [2], [2, 1], [1, 2], [1, 1], [1, 0], [1, 366]])
      :repeat(crew, days.map(later => days_after(model.today, later)))
    }
  }

  Asked { asker, request }
}

// Mostly for a crew that it suits. Otherwise it may book a short job that can check in soon, and so
// soon be overdue.
fn draw_check(edit rng: Rng, model: Model, label: Str, is_in: Bool) -> Asked {
  suited = model.crews.filter(crew => {
    if not is_in { return crew.status is :inside(_) }
    crew.status is :absent
      and crew.date == model.today
      and crew.work.from <= model.minute < crew.work.to
  })

  near = model.crews.filter(
    it => it.date == model.today and it.work.from - 1 <= model.minute <= it.work.to
  )
  crew = rng.choice(pick(edit rng, [suited, suited, suited, suited, near, []])) else {
    from = min(model.minute + pick(edit rng, [0, 0, 1]), 1439)
    work = Work { ..draw_work(edit rng, model, model.today, label), from, to: min(from + 20, 1440) }
    return Asked { asker: pick(edit rng, Person.all), request: :book(model.today, work) }
  }

  asker = if rng.chance(0.7) { crew.leader } else { pick(edit rng, Person.all) }
  size = Int(crew.work.crew)
  heads = pick(edit rng, [size, size, size, size, size, size - 1, 1, size + 1])
  Asked { asker, request: if is_in { :check_in(crew, heads) } else { :check_out(crew) } }
}

// Mostly for a crew that's short of people. If there's none, it may check one in short.
fn draw_addition(edit rng: Rng, model: Model, label: Str) -> Asked {
  short = model.crews.filter(it => it.status is :inside(heads) and heads < it.work.crew)
  in_time = short.filter(it => not model.is_past_its_end(it))
  crew = rng.choice(
    if rng.chance(0.85) { in_time } else { pick(edit rng, [short, model.crews]) }
  ) else {
    asked = draw_check(edit rng, model, label, is_in: true)
    :check_in(expected, _) = asked.request else return asked
    return Asked { ..asked, request: :check_in(expected, 1) }
  }

  asker = if rng.chance(0.7) { crew.leader } else { pick(edit rng, Person.all) }
  missing = crew.work.crew - (if crew.status is :inside(heads) { heads } else { 0 })
  more = pick(edit rng, [1, 1, 1, missing, missing, missing + 1, 0])
  Asked { asker, request: :add_people(crew, more) }
}

// Two to four requests to make at once. Each would be accepted alone, and if the draws allow, some
// earlier one is in its way.
pub fn draw_rivals(edit rng: Rng, model: Model, label: Str) -> List<Asked> {
  var rivals = List<Asked>(), outcomes = List<Model>()
  wanted = 2 + rng.below(3)
  for tries in 0..40 {
    asked = draw_request(edit rng, model, "{label}.{tries}")
    if rivals.any(it => loses_track(it, asked) or loses_track(asked, it)) { continue }
    outcome = model.after(asked.asker, asked.request) catch _ { continue }
    if rivals.is_empty() or tries >= 32 or outcomes.any(it => is_refused(it, asked)) {
      rivals.push(asked)
      outcomes.push(outcome)
    }

    if rivals.size == wanted { break }
  }

  rivals
}

// The model knows a crew by its work, and so couldn't follow a check-out or an addition past a
// change to that. src/check_out.tests and src/latecomers.tests have these races.
fn loses_track(first: Asked, second: Asked) -> Bool {
  first.request is :change(changed, _)
    and second.request is :check_out(crew) | :add_people(crew, _)
    and changed == Crew { ..crew, status: changed.status }
}

fn is_refused(model: Model, asked: Asked) -> Bool {
  _ = model.after(asked.asker, asked.request) catch _ { return true }
  false
}

fn draw_room_name(edit rng: Rng, model: Model) -> Text {
  rng.choice(model.rooms.keys()) else "Gone"
}

fn draw_work(edit rng: Rng, model: Model, date: Date, label: Str) -> Work {
  around = if date == model.today { model.minute } else if date < model.today { 1435 } else { 0 }
  neighbors = model.works_on(date).filter(work => work.to >= around)
  start = match rng.choice(neighbors) {
    some(other) if rng.chance(0.4) => pick(edit rng, [other.from, other.to - 1, other.to])
    else => around + pick(edit rng, [-16, -15, -1, 0, 0, 1, 10, 30, 60, 120])
  }

  from = start.clamp(0, 1439)
  Work {
    space_id: draw_room_name(edit rng, model),
    from,
    to: min(from + pick(edit rng, [1, 15, 30, 60, 120, 180, 240]), 1440),
    crew: 1 + rng.below(4),
    blocks: rng.chance(0.25),
    trade: pick(edit rng, Trade.all),
    purpose: "عمل {label}",
  }
}

// Changes the description, and one other thing or all of them.
fn draw_change(edit rng: Rng, model: Model, crew: Crew, label: Str) -> Work {
  other = draw_work(edit rng, model, crew.date, label)
  work = Work { ..crew.work, trade: other.trade, purpose: other.purpose }
  to = pick(edit rng, [model.minute - 1, model.minute, work.to + 1, work.to + 60])
  match rng.below(8) {
    0 => other
    1 => Work { ..work, space_id: other.space_id }
    2 => Work { ..work, crew: other.crew }
    3 => Work { ..work, blocks: not work.blocks }
    4 => Work { ..work, from: min(other.from, work.to - 1) }
    else => Work { ..work, to: to.clamp(work.from + 1, 1440) }
  }
}

fn draw_plan_change(edit rng: Rng, model: Model, label: Str) -> Asked {
  asker = if rng.chance(0.85) { Person.admin } else { pick(edit rng, Person.all) }
  outer = if rng.chance(0.1) { none } else { some(draw_room_name(edit rng, model)) }
  (name, limit) = (draw_room_name(edit rng, model), pick(edit rng, [0, 2, 3, 4, 5, 6, 8, 10]))
  request: Request = match (model.rooms.get(name), rng.below(9)) {
    (some(seen), 0..=2) => :change_room(name, seen, Room { ..seen, limit })
    (some(seen), 3 | 4) => :change_room(name, seen, Room { ..seen, outer })
    (some(seen), 5) => :remove_room(name, seen)
    (some(_), 6) => {
      // The newest is the likeliest to have no work, and nothing beyond it.
      newest = model.rooms.size - 1
      :remove_room(model.rooms.keys()[newest], model.rooms.values()[newest])
    }
    else => :add_room(if rng.chance(0.4) { name } else { "غرفة {label}" }, Room { outer, limit })
  }

  Asked { asker, request }
}

// Up to three crews for this hour.
pub fn draw_shift(edit rng: Rng, model: Model, label: Str) -> List<Work> {
  List.filled_by(1 + rng.below(3), i => Work {
    ..draw_work(edit rng, model, model.today, "{label}.{i}"),
    from: model.minute,
    to: model.minute + 60,
    crew: 1 + rng.below(2),
  })
}

// The director moves a room, or gives it a limit that's close to a small crew's size.
pub fn draw_room_change(edit rng: Rng, model: Model) -> Asked {
  name = draw_room_name(edit rng, model)
  seen = model.rooms.get(name) else panic("no room is removed")
  room = if rng.chance(0.5) {
    Room { ..seen, limit: 1 + rng.below(8) }
  } else {
    Room {
      ..seen,
      outer: if rng.chance(0.1) { none } else { some(draw_room_name(edit rng, model)) },
    }
  }

  Asked { asker: :admin, request: :change_room(name, seen, room) }
}

// How many minutes to wait, which is often until a crew goes in or comes out.
pub fn draw_wait(edit rng: Rng, model: Model) -> Int {
  turns = model.works_on(model.today).flat_map(work => [work.from, work.from + 1, work.to])
  next = turns.filter(minute => 0 < minute - model.minute <= 30).min()
  if next is some(minute) and rng.chance(0.5) { return minute - model.minute }
  if rng.chance(0.02) { 23 * 60 } else { pick(edit rng, [1, 1, 5, 10, 15, 30]) }
}
