// What the server saves, and the rules that it follows. Rows are held in memory, and each change is
// synced to a log on disk before the reply is sent.
import time { Date }
import unicode
import server/members
import server/private_rows { Private }
import server/saved_state
import server/store
import ../share/check_ins { CheckIn, Visit, underground }
import ../share/history { FormerSpace }
import ../share/plan { Plan }
import ../share/safety { passes_inspection }
import ../share/schedule { Schedule }
import ../share/site_time { SiteTime }
import ../share/work { Booking, Minute, have_own_ids }
import ./crew_rules
import ./day_rules
import ./roles { Role }
import ./validity {
  crews_are_safe, crews_fit_their_bookings, is_current, is_valid, keeps_the_record,
  notices_are_filed,
}

// A form shows the message that follows each `where`.
pub type UserName = Text
  where not it.is_blank() and it.char_count() <= 100, "Enter a name of up to 100 characters."

pub type TombName = Text
  where not it.is_blank() and it.char_count() <= 60, "Enter a name of up to 60 characters."

// A sample is invented, so it can be removed along with its work.
pub data Tomb {
  name: TombName,
  plan: Plan = Plan {},
  is_sample: Bool = false,
  formers: List<FormerSpace> = [],
}

// The minute when the plan last changed on this day, or 0 if it didn't.
pub fn Tomb.last_change_on(self, date: Date) -> Minute {
  @formers.last_where(it => it.date == date)?.until else 0
}

pub type Days = store.Table<(Text, Date), Schedule, store.InMemory, DayIndexes>  // by tomb and date

pub data DayIndexes { led: store.Index<(Text, Date, Text)> }  // by leader, date and booking

pub DayIndexes is store.Indexes<(Text, Date), Schedule> {
  fn add_keys(edit self, key: (Text, Date), day: Schedule) {
    for booking in day.bookings { @led.add((booking.leader_id, key.1, booking.id)) }
  }
}

// A change to a plan has to book today and every later day again, in one transaction. This keeps
// any one person from making that too large, and still allows five crews a day for a year.
pub const most_bookings_ahead = 2000

pub data Notice { text: Text }

pub type State {
  // By user id. Show these to others, and not email addresses.
  pub names: store.Table<Text, UserName> = store.Table(),
  pub tombs: store.Table<Text, Tomb> = store.Table(),  // by id
  pub days: Days = store.Table(),
  pub notices: store.Table<(Text, Text), Private<Notice>> = store.Table(),  // by user and id

  // The crews that are checked in, by tomb. They aren't kept with their days, since a crew may stay
  // past midnight, and a day that's over never changes.
  pub inside: store.Table<Text, List<CheckIn>> = store.Table(),

  // The crews that have checked out, by tomb, date and booking.
  pub visits: store.Table<(Text, Date, Text), Visit> = store.Table(),
}

pub State is store.Tables

pub const database = saved_state.Database<State>.new()

// Users sign in with an email address that they've shown is theirs. Their session is in a cookie.
pub const store_options: saved_state.Options = saved_state.Options {
  members: members.Options {
    token_transport: :cookie,
    names: :confirmed_emails,
    // So that a director who leaves can be removed by another.
    top_role: Role.director.rank(),
  },
}

pub State is saved_state.Stored {
  keeps_members = true
  keeps_jobs = true
  staff_role = Role.deputy.rank()  // The lowest rank for an export that takes `Staff`.

  // This runs after every change, whichever mutation, job or sign-up made it. If a rule is broken,
  // nothing is saved.
  fn rules(before: State, after: State, edit tx: saved_state.Tx) {
    State { names, tombs, days, notices, inside, visits } = after

    only_own_name = names.all_changes(before.names, (member_id, _, _) => member_id == tx.user_id)
    kept_names = tx.keeps_rule(
      "only staff can set someone else's name",
      only_own_name or tx.role >= Role.deputy.rank(),
    )
    proved require kept_names

    // The screens tell leaders apart by name alone.
    names_differ = names.all_changes(before.names, (member_id, _, now) => {
      now is none or (now is some(name) and after.is_name_free(name, member_id))
    })

    tx.guard_rule("nobody takes someone else's name", names_differ)

    tombs_are_untouched = tombs.all_changes(before.tombs, (_, _, _) => false)
    kept_tombs = tx.keeps_rule(
      "only a director changes a tomb or its plan",
      tombs_are_untouched or tx.role >= Role.director.rank(),
    )
    proved require kept_tombs

    is_staff = tx.role >= Role.deputy.rank()
    only_own_bookings = days.all_changes(before.days, (_, was, now) => {
      day_rules.respects_leaders(bookings_of(was), bookings_of(now), tx.user_id, is_staff)
    })

    tx.guard_rule("a booking is its leader's, though staff may cancel or end it", only_own_bookings)

    site_time = SiteTime(tx.now)
    past_is_kept = days.all_changes(before.days, ((id, date), was, now) => {
      if before.tombs.get(id)?.is_sample == true and not tombs.has(id) { return true }

      // Nothing changes on a day that's over, not even its plan.
      date >= site_time.date
        and day_rules.keeps_the_past(bookings_of(was), bookings_of(now), site_time.elapsed(date))
    })

    tx.guard_rule("time that's been spent inside is never rewritten", past_is_kept)

    crews_are_out = days.all_changes(before.days, ((id, date), was, _) => {
      tombs.has(id) or date != site_time.date or bookings_of(was).all(it => {
        it.leader_id == tx.user_id or not it.work.is_inside_at(site_time.minute)
      })
    })

    tx.guard_rule("a tomb isn't removed with someone else's crew inside", crews_are_out)

    nobody_is_checked_in = tombs.all_changes(before.tombs, (id, _, now) => {
      now is not none or before.crews_in(id).is_empty()
    })

    tx.guard_rule("a tomb isn't removed while anyone is checked in", nobody_is_checked_in)

    leaders_are_told = days.all_changes(before.days, ((id, _), was, _) => {
      tombs.has(id) or bookings_of(was).all(it => {
        it.leader_id == tx.user_id
          or notices.count_under(it.leader_id) > before.notices.count_under(it.leader_id)
      })
    })

    tx.guard_rule("whoever loses work with a tomb gets a notice", leaders_are_told)

    real_stays_real = tombs.all_changes(before.tombs, (_, was, now) => {
      was?.is_sample != false or now?.is_sample != true
    })

    kept_real = tx.keeps_rule("a real tomb never becomes a sample", real_stays_real)
    proved require kept_real

    plans_are_current = tombs.all_changes(before.tombs, (id, _, _) => {
      days.all().under(id).keys().all(((_, date)) => after.follows_its_plan(id, date, site_time))
    })
      and days.all_changes(before.days, ((id, date), _, _) => {
        // A crew can check out even if the clock has gone back to a day with an old plan.
        after.follows_its_plan(id, date, site_time)
          or crew_rules.only_frees_time(before, after, id, date)
      })

    tx.guard_rule("today and every later day follow the tomb's current plan", plans_are_current)

    plans_bind_at_once = days.all_changes(before.days, ((id, date), was, now) => {
      bound_from = was?.since else (before.tombs.get(id)?.last_change_on(date) else 0)
      (now?.since else 0) <= max(bound_from, site_time.elapsed(date))
    })

    tx.guard_rule("a new plan binds at once", plans_bind_at_once)

    // The rule that keeps the past covers this too, unless the server's clock has been set back.
    none_slip_in = days.all_changes(before.days, (_, was, now) => {
      day_rules.adds_nobody_before(bookings_of(was), bookings_of(now), now?.since else 0)
    })

    tx.guard_rule("nobody is added to minutes that no plan binds", none_slip_in)

    // Work that an earlier release booked further ahead can still be changed.
    are_in_reach = days.all_changes(before.days, ((_, date), was, now) => {
      Int(date.day_number()) - site_time.date.day_number() <= 365
        or bookings_of(now).all(it => bookings_of(was).any(earlier => earlier.id == it.id))
    })

    tx.guard_rule("no work is booked more than 365 days ahead", are_in_reach)

    ahead = after.bookings_ahead(tx.user_id, site_time.date)
    tx.guard_rule(
      "nobody books more than their share of the days to come",
      ahead <= max(most_bookings_ahead, before.bookings_ahead(tx.user_id, site_time.date)),
    )

    check_ins_are_fair = inside.all_changes(before.inside, (id, _, _) => {
      crew_rules.are_fair_check_ins(before, after, id, tx.user_id, is_staff, tx.now)
        or crew_rules.are_fair_additions(before, after, id, tx.user_id, is_staff, tx.now)
    })

    tx.guard_rule(
      "a crew checks in once, and goes in within its booked time and size, by its leader or staff",
      check_ins_are_fair,
    )

    crews_stay = inside.all_changes(before.inside, (id, _, _) => {
      crew_rules.stay_until_checked_out(before, after, id)
    })

    tx.guard_rule("a crew stays checked in until it's checked out", crews_stay)

    visits_are_true = visits.all_changes(before.visits, (key, was, now) => {
      visit = now else return before.tombs.get(key.0)?.is_sample == true and not tombs.has(key.0)
      was is none
        and crew_rules.is_fair_check_out(before, after, key, visit, tx.user_id, is_staff, tx.now)
    })

    tx.guard_rule(
      "a check-out is recorded truly, by its leader or staff, and never changes",
      visits_are_true,
    )

    bookings_stay = days.all_changes(before.days, ((id, date), was, now) => {
      not tombs.has(id)
        or crew_rules.keeps_checked_in_work(before, id, date, bookings_of(was), bookings_of(now))
    })

    tx.guard_rule("a checked-in crew's work isn't canceled or moved", bookings_stay)

    overdue_can_leave = tombs.all_changes(before.tombs, (id, was, now) => {
      (some(earlier), some(tomb)) = (was, now) else return true
      crew_rules.shuts_in_no_overdue_crew(after, id, earlier.plan, tomb.plan, site_time)
    })

    tx.guard_rule("no plan puts an overdue crew behind blocking work", overdue_can_leave)

    only_own_notices = notices.all_old_rows(before.notices, notice => notice.owner == tx.user_id)
    tx.guard_rule("only its reader can dismiss a notice", only_own_notices)

    // These are proved of every change too, given the valid rows that it starts from. Only the
    // tests that break a rule on purpose skip them.
    if not tx.skips_proof {
      proved require if notices_are_filed(before) { only_own_notices }
      proved require if is_valid(before) { only_own_bookings }
      proved require if is_valid(before) { past_is_kept }
      proved require if is_valid(before) { none_slip_in }
      proved require if is_valid(before) { crews_are_out }
      proved require if is_valid(before) { leaders_are_told }
      proved require if is_valid(before) { is_valid(after) }
      proved require if is_valid(before) and crews_are_safe(before) { crews_are_safe(after) }
      proved require if is_valid(before) { check_ins_are_fair }
      proved require if is_valid(before) { crews_stay }
      proved require if is_valid(before) { visits_are_true }
      proved require if is_valid(before) { bookings_stay }
      proved require if is_valid(before) { nobody_is_checked_in }
      proved require if is_valid(before) { overdue_can_leave }
      proof if is_valid(before) and crews_are_safe(before) and crews_fit_their_bookings(before) {
        crew_rules.no_crew_outgrows_its_booking(before, after, tx.user_id, is_staff, tx.now)
      }

      proved require if is_valid(before)
          and crews_are_safe(before)
          and crews_fit_their_bookings(before) {
        crews_fit_their_bookings(after)
      }

      proved require if is_valid(before) and is_current(before, site_time) {
        is_current(after, site_time)
      }

      proved require if is_valid(before) and is_current(before, site_time) {
        keeps_the_record(before, after, site_time)
      }
    }
  }

  // These run after every change too, and a new release tests them on the rows that it starts with.
  fn invariants(before: State, after: State, edit checks: saved_state.Checks) {
    plans_are_sound =
      after.tombs.all_new_values(before.tombs, tomb => tomb.plan, plan => plan.is_sound())
    kept_ways_out = checks.keeps_rule("every space has a way out", plans_are_sound)
    proved require kept_ways_out

    days_are_safe =
      after.days.all_new_values(before.days, day => day, day => passes_inspection(day))

    checks.guard_rule("no limit is exceeded, and nobody is shut in", days_are_safe)

    crews_fit = after.inside.all_changes(before.inside, (id, _, _) => after.has_room_for_crews(id))
      and after.tombs.all_changes(before.tombs, (id, _, _) => after.has_room_for_crews(id))
    checks.guard_rule("checked-in people exceed no limit, and aren't shut in", crews_fit)

    // The rules about leaders and the past would take a copy of a booking for the original.
    ids_differ = after.days.all_changes(before.days, (_, _, day) => have_own_ids(bookings_of(day)))
    checks.guard_rule("no two of a day's bookings share an id", ids_differ)

    are_filed = after.notices.all_changes(before.notices, ((user_id, _), _, notice) => {
      notice is none or notice?.owner == user_id
    })

    kept_filed = checks.keeps_rule("a notice is filed under its reader", are_filed)
    proved require kept_filed
    proved require if notices_are_filed(before) and checks.have_passed() {
      notices_are_filed(after)
    }

    // A start has an empty `before`. The prover can't follow the rules above to all of its rows.
    checks.guard_rule(
      "a release starts on valid rows",
      before.tombs.size() > 0 or validity.inspect(after),
    )
    proved require if is_valid(before) and checks.have_passed() { is_valid(after) }
    proved require if is_valid(before) and crews_are_safe(before) and checks.have_passed() {
      crews_are_safe(after)
    }
  }
}

// Whether nobody but this user has a name that reads the same.
pub fn State.is_name_free(self, name: Str, user_id: Str) -> Bool {
  wanted = as_read(name)
  @names.all().to_list().all(((id, other)) => id == user_id or as_read(other) != wanted)
}

// A name without its case, its spaces, or any characters that don't show.
fn as_read(name: Str) -> Text {
  var letters = ""
  for letter in name.chars {
    if not (letter.is_space() or unicode.is_default_ignorable(letter)) { letters.push_char(letter) }
  }

  unicode.name_key(letters)
}

// How many bookings this person leads, today and later, in all the tombs.
pub fn State.bookings_ahead(self, leader_id: Str, today: Date) -> Int {
  @days.all_by(it => it.led).under(leader_id).from((leader_id, today, "")).count()
}

pub fn State.crews_in(self, tomb_id: Str) -> List<CheckIn> { @inside.get(tomb_id) else [] }

pub fn State.has_room_for_crews(self, tomb_id: Str) -> Bool {
  crews = @inside.get(tomb_id) else return true
  @tombs.get(tomb_id) is some(tomb) and passes_inspection(underground(tomb.plan, crews))
}

pub fn State.booking(self, tomb_id: Str, date: Date, id: Str) -> Booking? {
  try @days.read((tomb_id, date), day => day.bookings.first_where(it => it.id == id))
}

fn bookings_of(day: Schedule?) -> List<Booking> { day?.bookings else [] }

fn State.follows_its_plan(self, tomb_id: Str, date: Date, now: SiteTime) -> Bool {
  day = @days.get((tomb_id, date)) else return true
  @tombs.get(tomb_id) is some(tomb) and (date < now.date or day.plan == tomb.plan)
}
