// A tomb's finished work, to search, add up and download.
import browser
import csv
import icons { Icon }
import time { Date }
import extra/data_table { DataTable }
import ../../share/site_time { short_date }
import ../../src/calendar { BookingKey }
import ../../src/logbook { Line }
import ../../src/tombs
import ./crew_card { address_of }
import ./layout { Shell }
import ./site_clock
import ./tomb_header { TombHeader }

view LogbookScreen(
  id: Text,
  edit from: Date? = none,
  edit to: Date? = none,
) at "/tombs/{id}/logbook" in Shell {
  live tomb = await Server.tombs.one(id)
  live book = await Server.logbook.of_tomb(id, @from, @to)
  live columns = [
    data_table.column("date", "Date"),
    data_table.column("hours", "Time"),
    data_table.column("purpose", "Work", cell_class: "wrap"),
    data_table.column("space", "Space", filter: true),
    data_table.column("trade", "Trade", filter: true),
    data_table.column("leader", "Leader", filter: true),
    data_table.column("crew", "Crew"),
    data_table.column("person_minutes", "Person-hours", searchable: false),
  ]
  live table =
    data_table.table(@book.lines, line => line.id, @columns, default_sort: "-date,-hours")
  live matching = @table.matching_rows()

  <main class="flow">
    <TombHeader tomb={@tomb} section={:logbook} date={site_clock.now.date} subtitle="Finished work">
      <input type="date" aria-label="First day" value={@book.first} on.change={@from = value}/>
      <span class="muted">"to"</span>
      <input type="date" aria-label="Last day" value={@book.last} on.change={@to = value}/>
    </TombHeader>
    <Totals lines={@matching}/>
    <DataTable table={@table} label="Logbook" empty="No work was finished on these days.">
      view buttons() {
        <button
          disabled={@matching.is_empty()}
          on.click={Files.download(File([sheet(@matching)], "logbook {@book.last}.csv"))}
        >
          <Icon name={icons.download}/>"Download"
        </button>
      }
      view cell(line, field) {
        match field {
          "date" => <a href={address_of(BookingKey { tomb_id: id, date: line.date, id: line.id })}>
            "{short_date(line.date)} {line.date.year}"
          </a>
          "purpose" => <span class="row">
            {line.purpose}
            if line.blocks { <span class="badge">"Blocked the way"</span> }
          </span>
          "person_minutes" => "{in_hours(line.person_minutes, 1)}"
          else => "{@table.cell_text(line, field)}"
        }
      }
    </DataTable>
  </main>
}

view Totals(lines: List<Line>) {
  <dl class="stats">
    <div><dt>"Days worked"</dt><dd>"{Set.of(lines.map(line => line.date)).size}"</dd></div>
    <div><dt>"Crews"</dt><dd>{lines.size.with_commas()}</dd></div>
    <div>
      <dt>"Person-hours inside"</dt>
      <dd>{in_hours(lines.sum(line => line.person_minutes), 1)}</dd>
    </div>
  </dl>
}

fn in_hours(minutes: Int, places: u8) -> Text { (F64(minutes) / 60.0).to_fixed(places) }

fn sheet(lines: [Line]) -> Text {
  var writer = csv.Writer.for_people(',', [:general, :general, :words, :words, :words, :words])
  writer.write_row([
    "Date", "Time", "Work", "Space", "Trade", "Leader", "Crew", "Blocked the way", "Person-hours",
  ])
  for line in lines {
    writer.write_row([
      "{line.date}",
      line.hours,
      line.purpose,
      line.space,
      line.trade,
      line.leader,
      "{line.crew}",
      if line.blocks { "yes" } else { "no" },
      in_hours(line.person_minutes, 2),
    ])
  }

  // Excel needs this mark to read letters outside ASCII.
  "\u{feff}{writer.take_text()}"
}
