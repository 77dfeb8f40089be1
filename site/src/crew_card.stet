// One booking in a list, as a link to its day.
import icons { Icon }
import ../../share/site_time { hours_of }
import ../../share/wording { people }
import ../../src/calendar { BookingKey, Entry }
import ./site_clock

pub fn address_of(key: BookingKey) -> Href {
  "/tombs/{key.tomb_id}?date={key.date}&booking={key.id}"
}

pub fn is_inside_now(entry: Entry, now: site_time.SiteTime) -> Bool {
  entry.key.date == now.date and entry.work.is_inside_at(now.minute)
}

// In a list of one person's work, a `tomb_name` takes the place of the leader's.
pub view CrewCard(entry: Entry, tomb_name: Text? = none) {
  live work = entry.work

  <a
    class="crew {@work.trade.name}"
    class.finished={site_clock.now.stage(entry.key.date, @work) is :finished}
    href={address_of(entry.key)}
  >
    <strong>{@work.purpose}</strong>
    <span>"{hours_of(@work)} · {entry.space_name}"</span>
    <small class="muted">"{people(@work.crew)} · {tomb_name else entry.leader}"</small>
    <Badges entry={entry}/>
  </a>
}

pub view Badges(entry: Entry) {
  <span class="badges">
    if is_inside_now(entry, site_clock.now) { <span class="badge success">"Inside now"</span> }
    if entry.work.blocks {
      <span class="badge danger"><Icon name={icons.construction}/>"Blocks the way"</span>
    }
  </span>
}
