// One booking in a list, as a link to its day.
import icons { Icon }
import ../../share/site_time { SiteTime, Stage, hours_of }
import ../../share/wording { people }
import ../../src/calendar { BookingKey, Entry }
import ./names { Name }
import ./site_clock

pub fn address_of(key: BookingKey) -> Href {
  "/tombs/{key.tomb_id}?date={key.date}&booking={key.id}"
}

pub fn stage_of(entry: Entry, now: SiteTime) -> Stage {
  entry.attendance.stage(entry.key.date, entry.work, now)
}

pub fn is_expected(entry: Entry, now: SiteTime) -> Bool {
  entry.attendance is :not_checked_in
    and entry.key.date == now.date
    and entry.work.is_inside_at(now.minute)
}

pub fn is_overdue(entry: Entry, now: SiteTime) -> Bool {
  entry.attendance.is_overdue(entry.key.date, entry.work, now)
}

// The people who are checked in, or until then, those who are booked.
pub fn heads_of(entry: Entry) -> Int {
  if entry.attendance is :checked_in(heads) { heads } else { entry.work.crew }
}

// Such as "4 people", or "3 of 4 people" for a crew that's checked in with fewer than it booked.
pub fn size_in_words(entry: Entry) -> Text {
  (heads, booked) = (heads_of(entry), entry.work.crew)
  if heads < booked { "{heads} of {people(booked)}" } else { people(booked) }
}

// In a list of one person's work, a `tomb_name` takes the place of the leader's.
pub view CrewCard(entry: Entry, tomb_name: Text? = none) {
  live work = entry.work

  <a
    class="crew {@work.trade.name}"
    class.finished={
      stage_of(entry, site_clock.now) is :finished and not is_overdue(entry, site_clock.now)
    }
    href={address_of(entry.key)}
  >
    <strong><Name text={@work.purpose}/></strong>
    <span>"{hours_of(@work)} · " <Name text={entry.space_name}/></span>
    <small class="muted">
      "{size_in_words(entry)} · " <Name text={tomb_name else entry.leader}/>
    </small>
    <Badges entry={entry}/>
  </a>
}

pub view Badges(entry: Entry) {
  <span class="badges">
    if is_overdue(entry, site_clock.now) {
      <span class="badge danger"><Icon name={icons.triangle_alert}/>"Overdue"</span>
    } else if entry.attendance is :checked_in(_) {
      <span class="badge success">"Inside now"</span>
    } else if is_expected(entry, site_clock.now) {
      <span class="badge warning">"Expected"</span>
    }
    if entry.work.blocks {
      <span class="badge danger"><Icon name={icons.construction}/>"Blocks the way"</span>
    }
  </span>
}
