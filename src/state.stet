// What the server saves, and the rules that it follows. Rows are held in memory, and each change is
// synced to a log on disk before the reply is sent.
import time { Date }
import unicode
import server/members
import server/private_rows { Private }
import server/saved_state
import server/store
import ../share/check_ins { CheckIn, Visit }
import ../share/history { FormerSpace }
import ../share/plan { Plan }
import ../share/safety { passes_inspection }
import ../share/schedule { Schedule }
import ../share/underground { underground }
import ../share/work { Booking, Minute, have_own_ids }
import ./crew_rules
import ./day_rules
import ./name_rules
import ./notice_rules
import ./roles { Role }
import ./tomb_rules
import ./validity { crews_are_safe, is_valid, notices_are_filed, starts_valid }

// A form shows the message that follows each `where`.
pub type UserName = Text
  where not it.is_blank() and it.char_count() <= 100, "Enter a name of up to 100 characters."

pub type TombName = Text
  where not it.is_blank() and it.char_count() <= 60, "Enter a name of up to 60 characters."

// A sample is invented, so it can be removed along with its work.
pub data Tomb {
  name: TombName,
  plan: Plan = Plan {},
  is_sample: Bool = false,
  formers: List<FormerSpace> = [],
}

// The minute when the plan last changed on this day, or 0 if it didn't.
pub fn Tomb.last_change_on(self, date: Date) -> Minute {
  @formers.last_where(it => it.date == date)?.until else 0
}

pub type Days = store.Table<(Text, Date), Schedule, store.InMemory, DayIndexes>  // by tomb and date

pub data DayIndexes { led: store.Index<(Text, Date, Text)> }  // by leader, date and booking

pub DayIndexes is store.Indexes<(Text, Date), Schedule> {
  fn add_keys(edit self, key: (Text, Date), day: Schedule) {
    for booking in day.bookings { @led.add((booking.leader_id, key.1, booking.id)) }
  }
}

// A change to a plan has to book today and every later day again, in one transaction. This keeps
// any one person from making that too large, and still allows five crews a day for a year.
pub const most_bookings_ahead = 2000

pub data Notice { text: Text }

pub type State {
  // By user id. Show these to others, and not email addresses.
  pub names: store.Table<Text, UserName> = store.Table(),
  pub tombs: store.Table<Text, Tomb> = store.Table(),  // by id
  pub days: Days = store.Table(),
  pub notices: store.Table<(Text, Text), Private<Notice>> = store.Table(),  // by user and id

  // The crews that are checked in, by tomb. They aren't kept with their days, since a crew may stay
  // past midnight, and a day that's over never changes.
  pub inside: store.Table<Text, List<CheckIn>> = store.Table(),

  // The crews that have checked out, by tomb, date and booking.
  pub visits: store.Table<(Text, Date, Text), Visit> = store.Table(),
}

pub State is store.Tables

pub const database = saved_state.Database<State>.new()

// Users sign in with an email address that they've shown is theirs. Their session is in a cookie.
pub const store_options: saved_state.Options = saved_state.Options {
  members: members.Options {
    token_transport: :cookie,
    names: :confirmed_emails,
    // So that a director who leaves can be removed by another.
    top_role: Role.director.rank(),
  },
}

pub State is saved_state.Stored {
  keeps_members = true
  keeps_jobs = true
  staff_role = Role.deputy.rank()  // The lowest rank for an export that takes `Staff`.

  // This runs after every change, whichever mutation or job made it. If a rule is broken, nothing
  // is saved. Each rule is a function in its subject's file, which ends with a `proved require` if
  // it's also proved that no change breaks it.
  fn rules(before: State, after: State, edit tx: saved_state.Tx) {
    // A new table won't compile until it's listed here, so that its rules aren't forgotten.
    State { names: _, tombs: _, days: _, notices: _, inside: _, visits: _ } = after

    name_rules.guard_own_name(before, after, edit tx)
    name_rules.guard_names_differ(before, after, edit tx)

    tomb_rules.guard_only_directors(before, after, edit tx)
    tomb_rules.guard_real_stays_real(before, after, edit tx)
    tomb_rules.guard_days_follow_the_plan(before, after, edit tx)
    tomb_rules.guard_plans_bind_at_once(before, after, edit tx)
    tomb_rules.guard_overdue_can_leave(before, after, edit tx)
    tomb_rules.guard_others_are_out(before, after, edit tx)
    tomb_rules.guard_nobody_is_checked_in(before, after, edit tx)
    tomb_rules.guard_leaders_are_told(before, after, edit tx)

    day_rules.guard_own_bookings(before, after, edit tx)
    day_rules.guard_the_past(before, after, edit tx)
    day_rules.guard_unbound_minutes(before, after, edit tx)
    day_rules.guard_last_date(before, after, edit tx)
    day_rules.guard_share(before, after, edit tx)

    crew_rules.guard_going_in(before, after, edit tx)
    crew_rules.guard_staying_in(before, after, edit tx)
    crew_rules.guard_coming_out(before, after, edit tx)
    crew_rules.guard_checked_in_work(before, after, edit tx)

    notice_rules.guard_own_notices(before, after, edit tx)

    // The prover carries a helper's `proved require` out to each mutation only through callers that
    // have one of their own. So this line has to be here, and each rule has to be called directly.
    proved require if starts_valid(before, tx) { is_valid(after) }
    validity.prove_the_rest_is_kept(before, after, tx)
  }

  // These run after every change too, and a new release tests them on the rows that it starts with.
  fn invariants(before: State, after: State, edit checks: saved_state.Checks) {
    plans_are_sound =
      after.tombs.all_new_values(before.tombs, tomb => tomb.plan, plan => plan.is_sound())
    kept_ways_out = checks.keeps_rule("every space has a way out", plans_are_sound)
    proved require kept_ways_out

    days_are_safe =
      after.days.all_new_values(before.days, day => day, day => passes_inspection(day))

    checks.guard_rule("no limit is exceeded, and nobody is shut in", days_are_safe)

    crews_fit = after.inside.all_changes(before.inside, (id, _, _) => after.has_room_for_crews(id))
      and after.tombs.all_changes(before.tombs, (id, _, _) => after.has_room_for_crews(id))
    checks.guard_rule("checked-in people exceed no limit, and aren't shut in", crews_fit)

    // The rules about leaders and the past would take a copy of a booking for the original.
    ids_differ = after.days.all_changes(before.days, (_, _, day) => have_own_ids(bookings_of(day)))
    checks.guard_rule("no two of a day's bookings share an id", ids_differ)

    are_filed = after.notices.all_changes(before.notices, ((user_id, _), _, notice) => {
      notice is none or notice?.owner == user_id
    })

    kept_filed = checks.keeps_rule("a notice is filed under its reader", are_filed)
    proved require kept_filed
    proved require if notices_are_filed(before) and checks.have_passed() {
      notices_are_filed(after)
    }

    // A start has an empty `before`. The prover can't follow the rules above to all of its rows.
    checks.guard_rule(
      "a release starts on valid rows",
      before.tombs.size() > 0 or validity.inspect(after),
    )
    proved require if is_valid(before) and checks.have_passed() { is_valid(after) }
    proved require if is_valid(before) and crews_are_safe(before) and checks.have_passed() {
      crews_are_safe(after)
    }
  }
}

// Whether nobody but this user has a name that reads the same.
pub fn State.is_name_free(self, name: Str, user_id: Str) -> Bool {
  wanted = as_read(name)
  @names.all().to_list().all(((id, other)) => id == user_id or as_read(other) != wanted)
}

// A name without its case, its spaces, or any characters that don't show.
fn as_read(name: Str) -> Text {
  var letters = ""
  for letter in name.chars {
    if not (letter.is_space() or unicode.is_default_ignorable(letter)) { letters.push_char(letter) }
  }

  unicode.name_key(letters)
}

// How many bookings this person leads, today and later, in all the tombs.
pub fn State.bookings_ahead(self, leader_id: Str, today: Date) -> Int {
  @days.all_by(it => it.led).under(leader_id).from((leader_id, today, "")).count()
}

pub fn State.crews_in(self, tomb_id: Str) -> List<CheckIn> { @inside.get(tomb_id) else [] }

pub fn State.has_room_for_crews(self, tomb_id: Str) -> Bool {
  crews = @inside.get(tomb_id) else return true
  @tombs.get(tomb_id) is some(tomb) and passes_inspection(underground(tomb.plan, crews))
}

pub fn State.booking(self, tomb_id: Str, date: Date, id: Str) -> Booking? {
  try @days.read((tomb_id, date), day => day.bookings.first_where(it => it.id == id))
}

pub fn bookings_of(day: Schedule?) -> List<Booking> { day?.bookings else [] }
