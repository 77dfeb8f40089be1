// Four people use the real server through a night and beyond. Each request has to be accepted just
// when share/model.tests accepts it, and the calendar then has to be the same as the model's.
import calls { Edit, Seen }
import random
import tasks
import time { Date }
import server/scenarios { Reply, TestClient, kill, start }
import ../share/model { Crew, Model, Person, Refused, Request, Room, Rooms, Status }
import ../share/plan { Plan, Space, small_plan }
import ../share/site_time { clocks_go_back, clocks_go_forward, date_of, march }
import ../share/work { Work }
import ./bookings
import ./calendar { BookingKey }
import ./crews
import ./isolation { loose_arabic, without_marks }
import ./logbook
import ./main { play }
import ./mission { Dig, set_clock, small_dig }
import ./overview
import ./people { invited, invited_member }
import ./plans
import ./repeats
import ./requests {
  Asked, days_after, draw_request, draw_rivals, draw_room_change, draw_shift, draw_wait, pick,
}

with scenarios

// ## The clock

pub type Night = usual | short | long

// The evening's date, and the first midnight at the end of it.
fn Night.begins(self) -> (Date, Moment) {
  match self {
    :usual => (march(1), march(1).start_of_day() + 22h)
    :short => (date_of("2027-04-29"), clocks_go_forward)
    :long => (date_of("2027-10-28"), clocks_go_back)
  }
}

// The calendar's date and minute, when this many real minutes have passed since that midnight.
fn Night.time_at(self, passed: Int) -> (Date, Int) {
  shown = match self {
    :short if passed >= 0 => passed + 60
    :long if passed >= 0 => max(passed - 60, -1)
    else => passed
  }

  (days_after(@begins().0, 1 + shown.floor_div(1440)), shown.floor_mod(1440))
}

// ## The server, in the model's terms

// `clients` are in the order of `Person.all`. `dig.ids` has each space's id by its name.
pub data Run {
  night: Night,
  passed: Int,
  dig: Dig,
  clients: List<TestClient>,
  model: Model,
  keys: Map<Crew, BookingKey> = Map(),
  held_up: List<Text> = [],  // the kind of each request that was refused for an overdue crew
}

pub fn Run.new(night: Night) -> Run {
  passed = -120
  set_clock(night.begins().1 + 1m * passed)
  (dig, (today, minute)) = (small_dig(), night.time_at(passed))
  clients = [
    invited_member("ann"),
    invited_member("bo"),
    invited("dee", :deputy).0,
    copy dig.director,
  ]
  var run = Run { night, passed, dig, clients, model: Model { today, minute, rooms: Map() } }
  run.model.move_to(today, minute)  // Until now the tomb had no rooms.
  run.model.rooms = run.look().rooms
  run
}

fn Run.wait(edit self, minutes: Int) {
  @passed += minutes
  set_clock(@night.begins().1 + 1m * @passed)
  (date, minute) = @night.time_at(@passed)
  @model.move_to(date, minute)
}

fn Run.key(self, crew: Crew) -> BookingKey {
  @keys.get(Crew { ..crew, status: :absent }) else panic("it has been listed")
}

// The model has no kinds of space, so this keeps the one that the small plan gave it.
fn Run.space(self, name: Str, room: Room) -> Space {
  kind = small_plan().spaces.get(name.lower_ascii())?.kind else :chamber
  Space { name, kind, entered_from: room.outer.map(it => @dig.id(it)), limit: room.limit }
}

fn Run.send(self, asked: Asked) -> Reply {
  (client, tomb_id) = (@clients[Int(asked.asker)], @dig.tomb_id)
  match asked.request {
    :book(date, work) => client.post_call(@dig.request(date, work))
    :change(crew, work) => {
      edited = Edit.of(@dig.placed(crew.work), @dig.placed(work))
      client.post_call(Server.bookings.change(@key(crew), edited, crew.status is :inside(_)))
    }
    :cancel(crew) => client.post_call(Server.bookings.cancel(@key(crew), @seen(crew)))
    :end(crew) => client.post_call(Server.bookings.end_now(@key(crew), @seen(crew)))
    :check_in(crew, heads) =>
      client.post_call(Server.crews.check_in(@key(crew), @seen(crew), heads))
    :add_people(crew, heads) => client.post_call(Server.crews.add_people(@key(crew), heads))
    :check_out(crew) => client.post_call(Server.crews.check_out(@key(crew)))
    :repeat(crew, dates) => client.post_call(Server.repeats.repeat(@key(crew), @seen(crew), dates))
    :add_room(name, room) => client.post_call(Server.plans.add_space(tomb_id, @space(name, room)))
    :change_room(name, seen, room) => {
      edited = Edit.of(@space(name, seen), @space(name, room))
      client.post_call(Server.plans.change_space(tomb_id, @dig.id(name), edited))
    }
    :remove_room(name, seen) => client.post_call(
      Server.plans.remove_space(tomb_id, @dig.id(name), Seen.of(@space(name, seen)))
    )
  }
}

fn Run.seen(self, crew: Crew) -> Seen<Work> { Seen.of(@dig.placed(crew.work)) }

fn rooms_of(plan: Plan) -> Rooms {
  Map.of(plan.spaces.values(), space => {
    outer = space.entered_from.map(id => plan.name_of(id))
    (Text(space.name), Room { outer, limit: space.limit })
  })
}

// Reads the whole calendar from the server, and learns the ids of whatever is new.
fn Run.look(edit self) -> Model {
  current = @dig.plan()
  for id, space in current.spaces { @dig.ids[space.name] = id }
  var shown = Model { ..@model, rooms: rooms_of(current), crews: [] }
  for date in days_after(@night.begins().0, -1).through(days_after(shown.today, 2)) {
    day = @dig.day(date)
    expect rooms_of(day.schedule.plan) == shown.rooms_on(date)
    for entry in day.entries {
      leader = Person.from_name(entry.leader) else Person.admin
      status: Status = match entry.attendance {
        :not_checked_in => :absent
        :checked_in(heads) => :inside(heads)
        :checked_out => :out
      }

      crew = Crew { leader, date, work: Work { ..entry.work, space_id: entry.space_name }, status }
      shown.crews.push(crew)
      @keys[Crew { ..crew, status: :absent }] = entry.key
    }
  }

  shown
}

fn in_order(model: Model) -> Model {
  Model { ..model, crews: model.crews.sorted_by(it => (it.date, it.work.purpose[..], it.work.to)) }
}

// ## Comparing

// Returns whether the request was accepted.
fn Run.ask(edit self, asked: Asked) -> Bool {
  reply = @send(asked)
  @model = @model.after(asked.asker, asked.request) catch Refused { at_fault } {
    expect 400 <= reply.status() < 500
    expect loose_arabic(reply.text_at("message")) == ""
    message = without_marks(reply.text_at("message"))
    goes_in = asked.request is :check_in(_, _) | :add_people(_, _)
    if (goes_in or asked.request is :book(_, _) | :change(_, _)) and not at_fault.is_empty() {
      expect at_fault.any(
        name => message.starts_with("{name} ") or message.starts_with("Blocking {name} ")
      )

      if message.ends_with(" is overdue.") { @held_up.push(kind_of(asked.request)) }

      // Crews that are in their own time fit together, so only an overdue one can be in the way.
      if goes_in { expect message.ends_with(" is overdue.") }
    }

    if asked.request is :change_room(_, _, _) and message.ends_with(" is overdue.") {
      expect at_fault.any(name => message.starts_with("{name} "))
      @held_up.push(kind_of(asked.request))
    }

    return false
  }

  expect 200 <= reply.status() < 300
  true
}

// Sends these all at once. Their answers and the calendar have to be those of some one order.
fn Run.race(edit self, rivals: [Asked]) {
  statuses = tasks.map_index(rivals.size, i => @send(rivals[i]).status())
  expect statuses.all(status => status < 500)
  answers = List.filled_by(rivals.size, i => (rivals[i], statuses[i] < 300))
  shown = in_order(@look())
  expect can_lead_to(shown, @model, answers)
  @model = shown
}

fn can_lead_to(goal: Model, model: Model, answers: [(Asked, Bool)]) -> Bool {
  if answers.is_empty() { return in_order(model) == goal }
  for i, (asked, is_accepted) in answers {
    next = some(model.after(asked.asker, asked.request)) catch _ { none }
    others = answers[..i] + answers[i + 1..]
    if (next is not none) == is_accepted and can_lead_to(goal, next else model, others) {
      return true
    }
  }

  false
}

fn Run.check_calendar(edit self) { expect in_order(@look()) == in_order(@model) }

fn Run.check_lists(self) {
  lines = @dig.director.send(Server.logbook.of_tomb(@dig.tomb_id, none, none)).lines
  expect lines.map(it => (it.date, it.purpose, it.space, it.crew, it.is_checked_in)).sorted()
    == @model.crews
      .filter(crew => @model.is_over(crew))
      .map(
        it => (
          it.date,
          Text(it.work.purpose),
          it.work.space_id,
          Int(it.work.crew),
          it.status is :out,
        )
      )
      .sorted()

  expect @dig.director.send(Server.overview.overdue()).map(it => (it.space_name, it.heads)).sorted()
    == @model.underground(only_overdue: true).map(it => (it.space_id, Int(it.crew))).sorted()

  for person in Person.all {
    expect @clients[Int(person)].send(Server.overview.my_work()).map(it => it.entry.key.id).sorted()
      == @model.crews
        .filter(crew => crew.leader == person and not @model.is_over(crew))
        .map(crew => @key(crew).id)
        .sorted()
  }
}

// Returns each request that was made alone, and whether it was accepted.
pub fn Run.go_on(edit self, seed: u32, steps: Int) -> List<(Asked, Bool)> {
  var rng = random.new(seed), answers = List<(Asked, Bool)>()
  for step in 0..steps {
    match rng.below(100) {
      0 => {
        kill()
        start([])
      }
      1..=20 => @wait(draw_wait(edit rng, @model))
      21..=30 => @race(draw_rivals(edit rng, @model, "{step}"))
      else => {
        asked = draw_request(edit rng, @model, "{step}")
        answers.push((asked, @ask(asked)))
      }
    }

    @check_calendar()
    if step % 20 == 19 { @check_lists() }
  }

  answers
}

const long_run = 600

test "each request in a long run is accepted just when it should be" (night: Night, seed: u32) {
  set_time_limit(5m)
  play(() => {
    var run = Run(night)
    _ = run.go_on(seed, long_run)
  })
}

// A run that only drew what's refused would agree with a server that refused everything.
test "on each night, a run has every kind of request both accepted and refused" {
  set_time_limit(5m)
  night = each(Night.all)
  play(() => {
    var run = Run(night)
    kinds =
      run.go_on(1, long_run).map(((asked, is_accepted)) => (kind_of(asked.request), is_accepted))
    expect Set.of(kinds).size == 11 * 2
    expect run.held_up.has("book") and run.held_up.has("check in")
  })
}

// A long run seldom changes the plan just when a crew is overdue and another is expected. Here one
// shift goes in and stays, and the next, which was booked in good time, doesn't check in.
fn Run.replan_around_overdue_crews(edit self, seed: u32) {
  var rng = random.new(seed)
  next_hour = Model { ..@model, minute: @model.minute + 60 }
  for work in draw_shift(edit rng, @model, "A") + draw_shift(edit rng, next_hour, "B") {
    _ = @ask(Asked { asker: pick(edit rng, Person.all), request: :book(@model.today, work) })
  }

  @check_calendar()
  for crew in @model.crews.filter(it => it.work.from == @model.minute) {
    expect @ask(Asked {
      asker: crew.leader,
      request: :check_in(crew, 1 + rng.below(crew.work.crew)),
    })
  }

  @wait(pick(edit rng, [60, 65, 119]))
  for _ in 0..60 { _ = @ask(draw_room_change(edit rng, @model)) }
  @check_calendar()
}

test "with crews overdue, a plan is accepted just when it makes no clash worse" (seed: u32) {
  set_time_limit(2m)
  play(() => {
    var run = Run(:usual)
    run.replan_around_overdue_crews(seed)
  })
}

test "such a run has changes that only an overdue crew holds up" {
  play(() => {
    var run = Run(:usual)
    run.replan_around_overdue_crews(1)
    expect run.held_up.has("change a room")
  })
}

table kind_of(request: Request) -> Str {
  :book(_, _)           => "book"
  :change(_, _)         => "change"
  :cancel(_)            => "cancel"
  :end(_)               => "end"
  :check_in(_, _)       => "check in"
  :add_people(_, _)     => "add people"
  :check_out(_)         => "check out"
  :repeat(_, _)         => "repeat"
  :add_room(_, _)       => "add a room"
  :change_room(_, _, _) => "change a room"
  :remove_room(_, _)    => "remove a room"
}
