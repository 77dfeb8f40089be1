// A tomb's finished work, to search, add up and download.
import browser
import csv
import icons { Icon }
import time { Date }
import extra/data_table { DataTable, FilterOption }
import ../../share/site_time { SiteTime, clock, short_date }
import ../../src/calendar { BookingKey }
import ../../src/logbook { Joined, Line }
import ../../src/tombs
import ./crew_card { address_of }
import ./layout { Shell }
import ./names { Name }
import ./site_clock
import ./tomb_header { TombHeader }

fn mark(is_checked_in: Bool) -> Text {
  if is_checked_in { "Checked in" } else { "Not checked in" }
}

// Both are always offered, so that either kind can be left out even when it's the only one.
const check_in_options: List<FilterOption> =
  [true, false].map(it => FilterOption { value: "{it}", label: mark(it) })

view LogbookScreen(
  id: Text,
  edit from: Date? = none,
  edit to: Date? = none,
) at "/tombs/{id}/logbook" in Shell {
  live tomb = await Server.tombs.one(id)
  live book = await Server.logbook.of_tomb(id, @from, @to)
  live columns = [
    data_table.column("date", "Date"),
    data_table.column("hours", "Time"),
    data_table.column("purpose", "Work", cell_class: "wrap"),
    data_table.column("space", "Space", filter: true),
    data_table.column("trade", "Trade", filter: true),
    data_table.column("leader", "Leader", filter: true),
    data_table.column("crew", "Crew"),
    data_table.column("is_checked_in", "Check-in", options: check_in_options, searchable: false),
    data_table.column("heads", "Head count", searchable: false),
    data_table.column("entered", "In", searchable: false),
    data_table.column("joined_later", "Joined later", sortable: false, searchable: false),
    data_table.column("left", "Out", searchable: false),
    data_table.column("minutes_overdue", "Minutes overdue", searchable: false),
    data_table.column("person_minutes", "Person-hours", searchable: false),
  ]
  live table =
    data_table.table(@book.lines, line => line.id, @columns, default_sort: "-date,-hours")
  live matching = @table.matching_rows()

  <main class="flow logbook">
    <TombHeader tomb={@tomb} section={:logbook} date={site_clock.now.date} subtitle="Finished work">
      <input type="date" aria-label="First day" value={@book.first} on.change={@from = value}/>
      <span class="muted">"to"</span>
      <input type="date" aria-label="Last day" value={@book.last} on.change={@to = value}/>
    </TombHeader>
    <Totals lines={@matching}/>
    <DataTable table={@table} label="Logbook" empty="No work was finished on these days.">
      view buttons() {
        <button
          disabled={@matching.is_empty()}
          on.click={Files.download(File([sheet(@matching)], "logbook {@book.last}.csv"))}
        >
          <Icon name={icons.download}/>"Download"
        </button>
      }
      view cell(line, field) {
        match field {
          "date" => <a href={address_of(BookingKey { tomb_id: id, date: line.date, id: line.id })}>
            "{short_date(line.date)} {line.date.year}"
          </a>
          "purpose" => <span class="row">
            <Name text={line.purpose}/>
            if line.blocks { <span class="badge">"Blocked the way"</span> }
          </span>
          "space" | "leader" => <Name text={@table.cell_text(line, field)}/>
          "is_checked_in" => <span class="badge" class.warning={not line.is_checked_in}>
            {mark(line.is_checked_in)}
          </span>
          "entered" => <Recorded date={line.date} at={line.entered} by_whom={line.entered_by}/>
          "joined_later" => <JoinedLater additions={line.joined_later}/>
          "left" => <Recorded date={line.date} at={line.left} by_whom={line.left_by}/>
          "minutes_overdue" => "{line.minutes_overdue.map(it => it.with_commas()) else ""}"
          "person_minutes" => "{in_hours(line.person_minutes, 1)}"
          else => "{@table.cell_text(line, field)}"
        }
      }
    </DataTable>
  </main>
}

// A time in or out, with its day if that isn't the booking's `date`.
view Recorded(date: Date, at: Moment?, by_whom: Text?) {
  then = SiteTime(at else return)
  day = if then.date == date { "" } else { "{short_date(then.date)}, " }

  <span class="recorded">
    "{day}{clock(then.minute)} " <small class="muted">"by " <Name text={by_whom else ""}/></small>
  </span>
}

view JoinedLater(additions: List<Joined>) {
  if additions.is_empty() { return }

  <ol class="joined-later">
    for i, it in additions key i {
      <li class="recorded">
        "{count_and_time(it)} " <small class="muted">"by " <Name text={it.by_whom}/></small>
      </li>
    }
  </ol>
}

// Latecomers join before the booked end, so it's always on the booking's own date.
fn count_and_time(joined: Joined) -> Text {
  "{joined.heads} at {clock(SiteTime(joined.at).minute)}"
}

view Totals(lines: List<Line>) {
  <dl class="stats">
    <div><dt>"Days worked"</dt><dd>"{Set.of(lines.map(line => line.date)).size}"</dd></div>
    <div><dt>"Crews"</dt><dd>{lines.size.with_commas()}</dd></div>
    <div>
      <dt>"Person-hours inside"</dt>
      <dd>{in_hours(lines.sum(line => line.person_minutes), 1)}</dd>
    </div>
  </dl>
}

fn in_hours(minutes: Int, places: u8) -> Text { (F64(minutes) / 60.0).to_fixed(places) }

fn date_and_time(at: Moment) -> Text {
  then = SiteTime(at)
  "{then.date} {clock(then.minute)}"
}

fn sheet(lines: [Line]) -> Text {
  var writer = csv.Writer.for_people(',', [
    :general, :general, :words, :words, :words, :words, :general, :general, :general, :general,
    :general, :general, :words, :general, :words, :general, :words,
  ])

  writer.write_row([
    "Date", "Time", "Work", "Space", "Trade", "Leader", "Crew", "Blocked the way", "Person-hours",
    "Check-in", "Head count", "In", "Checked in by", "Out", "Checked out by", "Minutes overdue",
    "Joined later",
  ])
  for line in lines {
    writer.write_row([
      "{line.date}",
      line.hours,
      line.purpose,
      line.space,
      line.trade,
      line.leader,
      "{line.crew}",
      if line.blocks { "yes" } else { "no" },
      in_hours(line.person_minutes, 2),
      mark(line.is_checked_in),
      line.first_heads.map(it => "{it}") else "",
      line.entered.map(date_and_time) else "",
      line.entered_by else "",
      line.left.map(date_and_time) else "",
      line.left_by else "",
      line.minutes_overdue.map(it => "{it}") else "",
      line.joined_later.map(it => "{count_and_time(it)} by {it.by_whom}").join("; "),
    ])
  }

  // Excel needs this mark to read letters outside ASCII.
  "\u{feff}{writer.take_text()}"
}
