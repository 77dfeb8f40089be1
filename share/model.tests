// A plain model of one tomb's calendar, written from NOTES.md. It shares no code with the real
// rules: it has one list of crews and one plan, and checks all that's to come after every request.
import time { Date }
import ./work { Work }

pub table Person | is_staff: Bool | is_director: Bool {
  ann            | false          | false
  bo             | false          | false
  dee            | true           | false
  admin          | true           | true
}

pub data Room { outer: Text?, limit: Int }
pub type Rooms = Map<Text, Room>  // by name, which is also a work's `space_id` here

pub type Status = absent | inside(heads: Int) | out

pub data Crew { leader: Person, date: Date, work: Work, status: Status = :absent }

// A request names a crew or a room as it was seen, and is refused if that has changed since. A
// crew's status may have changed, though, so long as nobody is checked out unawares.
pub type Request =
  | book(date: Date, work: Work)
  | change(crew: Crew, work: Work)
  | cancel(crew: Crew)
  | end(crew: Crew)
  | check_in(crew: Crew, heads: Int)
  | add_people(crew: Crew, heads: Int)
  | check_out(crew: Crew)
  | repeat(crew: Crew, dates: List<Date>)
  | add_room(name: Text, room: Room)
  | change_room(name: Text, seen: Room, room: Room)
  | remove_room(name: Text, seen: Room)

// The rooms that were in force until this minute of this day.
pub data Spell { date: Date, minute: Int, rooms: Rooms }

pub data Model {
  today: Date,
  minute: Int,
  rooms: Rooms,
  crews: List<Crew> = [],
  spells: List<Spell> = [],  // oldest first
}

// `at_fault` has the rooms that would be too full, or would shut a crew in.
pub data Refused { at_fault: List<Text> = [] }

// ## Counting

// Whether someone in `inner` is in `outer` or beyond it. The rooms mustn't form a ring.
pub fn is_behind(rooms: Rooms, inner: Str, outer: Str) -> Bool {
  inner == outer or (rooms.get(inner)?.outer is some(next) and is_behind(rooms, next, outer))
}

pub fn heads(rooms: Rooms, works: [Work], name: Str, minute: Int) -> Int {
  works
    .filter(work => work.from <= minute < work.to and is_behind(rooms, work.space_id, name))
    .sum(work => work.crew)
}

pub fn Model.works_on(self, date: Date) -> List<Work> {
  @crews.filter(crew => crew.date == date).map(crew => crew.work)
}

pub fn Model.rooms_at(self, date: Date, minute: Int) -> Rooms {
  @spells.first_where(it => (date, minute) < (it.date, it.minute))?.rooms else @rooms
}

// A day is drawn with the rooms that it ends with.
pub fn Model.rooms_on(self, date: Date) -> Rooms { @rooms_at(date, 24 * 60 - 1) }

// How many of a day's minutes have gone by.
fn Model.gone(self, date: Date) -> Int {
  if date == @today { @minute } else if date < @today { 24 * 60 } else { 0 }
}

pub fn Model.is_past_its_end(self, crew: Crew) -> Bool { crew.work.to <= @gone(crew.date) }

pub fn Model.is_over(self, crew: Crew) -> Bool {
  crew.status is :out or (crew.status is :absent and @is_past_its_end(crew))
}

// The work of each crew that's checked in, with its people inside for its size, and lasting all
// day.
pub fn Model.underground(self, only_overdue: Bool = false) -> List<Work> {
  @crews.filter_map(crew => {
    :inside(count) = crew.status else return none
    if only_overdue and not @is_past_its_end(crew) { return none }
    Work { ..crew.work, crew: count, from: 0, to: 24 * 60 }
  })
}

fn Model.has_begun(self, crew: Crew) -> Bool {
  crew.status is not :absent or crew.work.from < @gone(crew.date)
}

// ## Changing

// The minutes that go by keep the rooms that they had.
pub fn Model.move_to(edit self, date: Date, minute: Int) {
  @spells.push(Spell { date, minute, rooms: @rooms })
  (@today, @minute) = (date, minute)
}

pub fn Model.after(self, asker: Person, request: Request) -> Model {
  var next = copy self
  next.grant(asker, request)
  next.check_ways_out()
  next.check_safety()
  next.check_underground()
  match request {
    :book(_, _) => next.check_newest_can_start(none)
    :change(crew, _) => next.check_newest_can_start(crew.work)
    :change_room(_, _, _) => next.check_no_worse_than(@rooms)
    else => {}
  }

  next
}

fn need(condition: Bool) {
  if not condition { fail Refused {} }
}

fn Model.grant(edit self, asker: Person, request: Request) {
  match request {
    :book(date, work) => {
      need(@today.plus_days(365) is some(last) and date <= last)
      @crews.push(Crew { leader: asker, date, work: @in_time(date, work) })
    }
    :change(seen, work) => {
      crew = @take_out(seen)
      need(crew.leader == asker and not @is_over(crew) and not @is_past_its_end(crew))
      if not @has_begun(crew) { return @grant(asker, :book(crew.date, work)) }
      need(work.space_id == crew.work.space_id and work.from == crew.work.from)
      need(work.crew == crew.work.crew and work.blocks == crew.work.blocks and work.to >= @minute)
      is_out = crew.status is :inside(_) and work.to == @minute
      need(not is_out or seen.status is :inside(_))
      @crews.push(Crew { ..crew, work, status: if is_out { :out } else { crew.status } })
    }
    :cancel(seen) => {
      crew = @take_out(seen)
      need((crew.leader == asker or asker.is_staff) and not @has_begun(crew))
    }
    :end(seen) => {
      // Only a screen that doesn't show the crew as checked in offers this.
      crew = @take_out(seen)
      need(crew.status is :absent)
      need((crew.leader == asker or asker.is_staff) and @has_begun(crew) and not @is_over(crew))
      @crews.push(Crew { ..crew, work: Work { ..crew.work, to: @minute } })
    }
    :check_in(seen, count) => {
      crew = @take_out(seen)
      need((crew.leader == asker or asker.is_staff) and crew.status is :absent)
      need(crew.date == @today and crew.work.from <= @minute < crew.work.to)
      need(1 <= count <= crew.work.crew)
      @crews.push(Crew { ..crew, status: :inside(count) })
    }
    :add_people(seen, more) => {
      crew = @take_out(seen)
      :inside(count) = crew.status else fail Refused {}
      need((crew.leader == asker or asker.is_staff) and not @is_past_its_end(crew))
      need(more >= 1 and count + more <= crew.work.crew)
      @crews.push(Crew { ..crew, status: :inside(count + more) })
    }
    :check_out(seen) => {
      crew = @take_out(seen)
      need((crew.leader == asker or asker.is_staff) and crew.status is :inside(_))
      to = @gone(crew.date).clamp(crew.work.from + 1, crew.work.to)
      @crews.push(Crew { ..crew, work: Work { ..crew.work, to }, status: :out })
    }
    :repeat(crew, dates) => {
      need(@find(crew).leader == asker)
      for date in dates {
        need(date > @today and not @crews.has(Crew { ..crew, date, status: :absent }))
        @grant(asker, :book(date, crew.work))
      }
    }
    :add_room(name, room) => {
      need(asker.is_director and not @rooms.has(name))
      @rooms[name] = room
    }
    :change_room(name, seen, room) => {
      need(asker.is_director and @rooms.get(name) == seen)
      @rooms[name] = room
    }
    :remove_room(name, seen) => {
      need(asker.is_director and @rooms.get(name) == seen)
      @rooms.retain((other, _) => other != name)
    }
  }
}

fn Model.find(self, seen: Crew) -> Crew {
  @crews.first_where(it => it == Crew { ..seen, status: it.status }) else fail Refused {}
}

fn Model.take_out(edit self, seen: Crew) -> Crew {
  @crews.remove(@crews.find(@find(seen)) else panic("it has just been found"))
}

// A start that passed up to 15 minutes ago becomes now.
fn Model.in_time(self, date: Date, work: Work) -> Work {
  gone = @gone(date)
  need(work.from >= gone - 15 and work.to > gone)
  Work { ..work, from: max(work.from, gone) }
}

// Floods the tomb from outside, and refuses a plan in which a room stays dry.
fn Model.check_ways_out(self) {
  var reached = Set<Text>()
  for _ in 0..@rooms.size {
    for name, room in @rooms {
      if room.outer.map(outer => reached.has(outer)) else true { reached.add(name) }
    }
  }

  need(reached.size == @rooms.size)
}

// A tomb gets no fuller, and nobody gets shut in, except when a crew goes in.
fn Model.check_safety(self) {
  var at_fault = List<Text>()
  for crew in @crews.filter(crew => crew.date >= @today) {
    need(@rooms.has(crew.work.space_id))
    minute = max(crew.work.from, @gone(crew.date))
    inside = @works_on(crew.date).filter(work => work.from <= minute < work.to)
    at_fault.append(@unsafe_rooms(inside, minute))
  }

  if not at_fault.is_empty() { fail Refused { at_fault } }
}

fn Model.unsafe_rooms(self, inside: [Work], minute: Int) -> List<Text> {
  var names = List<Text>()
  for name, room in @rooms {
    (here, all) =
      (inside.filter(work => work.space_id == name), heads(@rooms, inside, name, minute))
    is_shut = here.any(work => work.blocks) and all > here.sum(work => work.crew)
    if all > room.limit or is_shut { names.push(name) }
  }

  names
}

fn Model.check_underground(self) {
  need(@underground().all(work => @rooms.has(work.space_id)))
  at_fault = @unsafe_rooms(@underground(), @minute)
  if not at_fault.is_empty() { fail Refused { at_fault } }
}

// The crew that has just been booked, or changed from `was`, answers only for its own way out,
// since the bookings that an overdue crew is already in the way of all stand.
fn Model.check_newest_can_start(self, was: Work?) {
  Crew { date, work, .. } = @crews[@crews.size - 1]
  if (date, work.from) != (@today, @minute) { return }
  if was is some(it) and it.from == work.from and it.space_id == work.space_id {
    if work.crew <= it.crew and (it.blocks or not work.blocks) { return }
  }

  overdue = @underground(only_overdue: true)
  too_full = @rooms.keys().filter(name => {
    is_behind(@rooms, work.space_id, name)
      and heads(@rooms, @works_on(@today) + overdue, name, @minute)
        > (@rooms.get(name)?.limit else 0)
  })

  at_fault = too_full + overdue.flat_map(other => @unsafe_rooms([work, other], @minute))
  if not at_fault.is_empty() { fail Refused { at_fault } }
}

// At this minute, with the overdue crews added, nobody is newly shut in, and no room is further
// over its limit.
fn Model.check_no_worse_than(self, were: Rooms) {
  here = @works_on(@today).filter(work => work.from <= @minute < work.to)
    + @underground(only_overdue: true)
  at_fault = @rooms.keys().filter(name => {
    is_blocked = here.any(it => it.blocks and it.space_id == name)
    has_more_behind = here.any(
      it => is_behind(@rooms, it.space_id, name) and not is_behind(were, it.space_id, name)
    )
    (is_blocked and has_more_behind)
      or excess(@rooms, here, name, @minute) > excess(were, here, name, @minute)
  })

  if not at_fault.is_empty() { fail Refused { at_fault } }
}

fn excess(rooms: Rooms, works: [Work], name: Str, minute: Int) -> Int {
  max(0, heads(rooms, works, name, minute) - (rooms.get(name)?.limit else 0))
}
