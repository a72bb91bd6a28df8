// Every date in the window, a month to a row.
import locale
import ../desk
import ../drawing
import ../rules/counting
import ../rules/period { Span }
import ../wording

pub view DayGrid() {
  live months = drawing.months(desk.found.period, desk.window.span)

  <section class="sheet" aria-labelledby="days-title">
    <header class="sheet-head">
      <hgroup>
        <h2 id="days-title">"Day by day"</h2>
        <p>"Each date is counted once. Point at one to see what each side says."</p>
      </hgroup>
    </header>
    <div class="months">
      <div class="month heading" aria-hidden="true">
        for day in [1, 8, 15, 22, 29] { <span style.grid-column-start="{day + 1}">{day}</span> }
        <span class="firm">"Firm"</span>
      </div>
      for month in @months key month.end { <Month span={month}/> }
    </div>
  </section>
}

view Month(span: Span) {
  live first = desk.found.period.date_of(span.start)
  live name = "{locale.date(@first, :short_month)} {@first.year}"
  live tally = counting.tally(desk.found.verdicts[span.start..span.end])

  <div
    class="month"
    role="img"
    aria-label="{@name}: {@tally.qualifying} qualifying, {@tally.uncertain} uncertain, {@tally.nonqualifying} nonqualifying"
  >
    <span>{@name}</span>
    for day in span.start..span.end {
      <i
        class="is-{desk.found.verdicts[day].name}"
        style.grid-column-start="{@first.day + day - span.start + 1}"
        data-date="{desk.found.period.date_of(day)}"
        data-tip={wording.day(desk.found, day)}
      ></i>
    }
    <span class="firm">{@tally.qualifying}</span>
  </div>
}
