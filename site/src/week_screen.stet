// A week in one tomb: each space's highest load on each day, and the crews that work in it.
import fields
import time { Date }
import extra/data_table
import ../../share/direction { isolated }
import ../../share/site_time { hours_of, short_date }
import ../../share/work { minutes_per_day }
import ../../src/calendar { BookedDay }
import ../../src/tombs
import ./crew_card { address_of }
import ./diagram { fullness }
import ./layout { Shell }
import ./names { Name }
import ./periods { Figure, Period, highest, periods }
import ./site_clock
import ./timeline { Legend }
import ./tomb_header { DateStepper, TombHeader }

data Row { key id: Text, name: Text, depth: Int }

Row is fields.Fields

view WeekScreen(id: Text, edit date: Date? = none) at "/tombs/{id}/week" in Shell {
  live tomb = await Server.tombs.one(id)
  live week = await Server.calendar.week(id, @date)
  live days = @week.days
  live span = "{short_date(@days[0].date)} to {short_date(@days[@days.size - 1].date)}"
  live spans = @days.map(day => periods(day.schedule, day.formers, 0, minutes_per_day))
  live columns =
    @days.map(day => data_table.column("{day.date}", short_date(day.date), has_data: false))
  live table = data_table.table(
    rows_of(@days),
    row => row.id,
    [data_table.column("name", "Space", sortable: false)] + @columns,
    is_paged: false,
  )

  <main class="flow">
    <TombHeader tomb={@tomb} section={:week} date={@week.date} subtitle={@span}>
      <DateStepper date={@week.date} unit="week" days={7} on.pick={@date = value}/>
    </TombHeader>
    <data_table.Table
      table={@table}
      label="This week"
      empty="No spaces have been listed yet."
      cards={false}
      class="week pin-first"
    >
      view cell(row, field) {
        if @days.find_where(day => "{day.date}" == field) is some(i) {
          <Cell tomb_id={id} day={@days[i]} spans={@spans[i]} space_id={row.id}/>
        } else {
          <span class="space-name" style.--depth="{min(row.depth, 6)}">
            <Name text={row.name}/>
          </span>
        }
      }
    </data_table.Table>
    <Legend/>
    <small class="muted">
      "Each figure is that day's highest load, counting everyone in the space or beyond it, against the limit at the time. Pick one to open its day."
    </small>
  </main>
}

// The spaces on the newest plan, and then any that an earlier day had, which have been removed.
fn rows_of(days: [BookedDay]) -> List<Row> {
  var rows = List<Row>()
  for day in reverse days {
    plan = day.schedule.plan
    for id in plan.tour() {
      if rows.any(row => row.id == id) { continue }
      rows.push(Row { id, name: plan.name_of(id), depth: plan.way_out(id).size - 1 })
    }
  }

  rows
}

view Cell(tomb_id: Text, day: BookedDay, spans: List<Period>, space_id: Text) {
  space = day.schedule.plan.spaces.get(space_id) else return
  Figure { load, limit } = highest(spans, space_id)

  <div class="cell" class.today={day.date == site_clock.now.date} data-date="{day.date}">
    <a
      class="peak {fullness(load, limit).name}"
      href="/tombs/{tomb_id}?date={day.date}"
      aria-label="{space.name} on {short_date(day.date)}, {load} of {limit}"
      data-tip={if load > limit { "This was before the plan changed." }}
    >
      "{load} of {limit}"
    </a>
    for entry in day.entries.filter(it => it.work.space_id == space_id) key entry.key.id {
      <a
        class="job {entry.work.trade.name}"
        class.blocks={entry.work.blocks}
        href={address_of(entry.key)}
        data-tip="{isolated(entry.work.purpose)} · {isolated(entry.leader)}"
      >
        <b>"{hours_of(entry.work)} · {entry.work.crew}"</b>
        <Name text={entry.work.purpose}/>
      </a>
    }
  </div>
}
