// Sets up the small tomb of share/plan.tests on a running server, for scenes to use.
import calls { Edit, ExportCall, Seen }
import time { Date }
import server/scenarios { TestClient, checkpoint, move_clock }
import ../share/plan { Plan, Space, small_plan }
import ../share/site_time { hours_of, march }
import ../share/work { Work }
import ./account { signed_in }
import ./bookings
import ./calendar { BookingKey, Day }
import ./crews
import ./people { invited, invited_member }
import ./plans
import ./tombs

// Call this before anyone signs in, since a session doesn't last for months.
pub fn set_clock(moment: Moment) { move_clock(Duration.from_ms(moment.ms() - checkpoint().at)) }

// `ids` has the id that the server gave each space, by its id in the small plan.
pub data Dig { director: TestClient, tomb_id: Text, ids: Map<Text, Text> = Map() }

pub fn small_dig() -> Dig {
  director = signed_in("admin")
  var dig = Dig { tomb_id: director.send(Server.tombs.add("TT 99")), director }
  for short_id, space in small_plan().spaces {
    placed = Space { ..space, entered_from: space.entered_from.map(outer => dig.id(outer)) }
    dig.ids[short_id] = dig.director.send(Server.plans.add_space(dig.tomb_id, placed))
  }

  dig
}

pub fn Dig.id(self, short_id: Str) -> Text { @ids.get(short_id) else short_id }

pub fn Dig.plan(self) -> Plan { @director.send(Server.tombs.one(@tomb_id)).plan }

pub fn Dig.space(self, short_id: Str) -> Space {
  @plan().spaces.get(@id(short_id)) else panic("there's no such space")
}

// Has the director change one space.
pub fn Dig.alter(self, short_id: Str, alter: fn(edit Space)) {
  saved = @space(short_id)
  var changed = copy saved
  alter(edit changed)
  _ = @director.send(Server.plans.change_space(@tomb_id, @id(short_id), Edit.of(saved, changed)))
}

// Has the director make one space entered from another.
pub fn Dig.move_space(self, short_id: Str, beyond: Str) {
  @alter(short_id, (edit space) => space.entered_from = @id(beyond))
}

// A request to remove a space, from a screen that shows it as it's saved now, or else as `seen`.
pub fn Dig.removal(self, short_id: Str, seen: Space? = none) -> ExportCall<()> {
  Server.plans.remove_space(@tomb_id, @id(short_id), Seen.of(seen else @space(short_id)))
}

pub fn Dig.remove_space(self, short_id: Str) { @director.send(@removal(short_id)) }

// The same work, in the server's copy of its space.
pub fn Dig.placed(self, work: Work) -> Work { Work { ..work, space_id: @id(work.space_id) } }

pub fn Dig.request(self, date: Date, work: Work) -> ExportCall<Text> {
  Server.bookings.book(@tomb_id, date, @placed(work))
}

pub fn Dig.book(self, leader: TestClient, date: Date, work: Work) -> BookingKey {
  BookingKey { tomb_id: @tomb_id, date, id: leader.send(@request(date, work)) }
}

pub fn Dig.day(self, date: Date) -> Day { @director.send(Server.calendar.day(@tomb_id, date)) }

// A line for each of a day's bookings.
pub fn Dig.listed(self, date: Date) -> List<Text> {
  @day(date).entries
    .map(it => "{it.leader}: {it.work.crew} in {it.space_name}, {hours_of(it.work)}")
}

// The small tomb, with two members and a deputy.
pub fn small_mission() -> (Dig, TestClient, TestClient, TestClient) {
  (small_dig(), invited_member("ann"), invited_member("bo"), invited("dee", :deputy).0)
}

// A booking's work as it's saved now.
pub fn Dig.work(self, key: BookingKey) -> Work {
  @day(key.date).entries.first_where(it => it.key == key)?.work else panic("it's booked")
}

pub fn Dig.check_in(self, asker: TestClient, key: BookingKey, heads: Int) {
  asker.send(Server.crews.check_in(key, Seen.of(@work(key)), heads))
}

pub fn add_people(asker: TestClient, key: BookingKey, heads: Int) {
  asker.send(Server.crews.add_people(key, heads))
}

pub fn check_out(asker: TestClient, key: BookingKey) { asker.send(Server.crews.check_out(key)) }

// Books work on 1 March that starts now, and checks in all of its crew, or else `heads` of them.
pub fn Dig.go_in(self, leader: TestClient, work: Work, heads: Int? = none) -> BookingKey {
  key = @book(leader, march(1), work)
  @check_in(leader, key, heads else work.crew)
  key
}

pub fn Dig.change(self, leader: TestClient, key: BookingKey, alter: fn(edit Work)) {
  saved = @work(key)
  var changed = copy saved
  alter(edit changed)
  seen_inside = @day(key.date).inside.any(it => it.booking.id == key.id)
  _ = leader.send(Server.bookings.change(key, Edit.of(saved, @placed(changed)), seen_inside))
}

// Gives Ann work on any date, as an earlier release allowed, by booking it on the day before. The
// clock then goes back to 11:01 on 1 March 2027.
pub fn dig_booked_far_ahead(date: Date, work: Work) -> (Dig, TestClient, BookingKey) {
  began = march(1).start_of_day() + 9h
  dig = small_dig()
  _ = invited_member("ann")
  set_clock(date.start_of_day() - 15h)
  key = dig.book(signed_in("ann"), date, work)
  set_clock(began + 1m)
  (Dig { ..dig, director: signed_in("admin") }, signed_in("ann"), key)
}
