// Both calendars side by side, under a window that can be dragged along them.
import locale
import ../desk
import ../drawing { percent }
import ../rules/period { Span }
import ../rules/records { Side }
import ../wording
import ./window_chart { WindowChart }

pub view Timeline() {
  live is_best = desk.window == desk.best_window

  <section class="sheet" aria-labelledby="timeline-title">
    <header class="sheet-head">
      <hgroup>
        <h2 id="timeline-title">"The twelve-month window"</h2>
        if desk.found.windows.size > 1 {
          <p>
            "Drag it along the calendars. The chart below shows the counts for every start date."
          </p>
        } else {
          <p>"The records cover just twelve months. Lengthen the period to slide it."</p>
        }
      </hgroup>
      if desk.found.windows.size > 1 {
        <button class="small no-print" disabled={@is_best} on.click={desk.show_best_window()}>
          if @is_best { "This is the best window" } else { "Go to the best window" }
        </button>
      }
    </header>
    <Ribbons/>
    if desk.found.windows.size > 1 { <WindowChart/> }
  </section>
}

view Ribbons() {
  // How many days into the window the pointer holds it.
  var grip: Int? = none
  var taken_from = 0
  live size = desk.found.period.size()
  live span = desk.window.span

  fn day_under(pointer: PointerEvent) -> Int {
    (pointer.x / max(pointer.width, 1.0) * F64(@size)).to_int_clamped(0, @size - 1)
  }

  fn take_hold(day: Int) {
    @taken_from = @span.start
    @grip = if @span.has(day) { day - @span.start } else { @span.size() / 2 }
    drag_to(day)
  }

  fn drag_to(day: Int) { desk.slide_to(day - (@grip else return)) }

  // A finger that was only scrolling the page leaves the window where it was.
  fn put_back() {
    if @grip is not none { desk.slide_to(@taken_from) }
    @grip = none
  }

  <div class="ribbons">
    <div class="names"><span>"Diary"</span><span>"Documents"</span><span>"Counted"</span></div>
    <div
      class="tracks"
      id="tracks"
      on.pointerdown={if event.button == 0 { take_hold(day_under(event)) }}
      on.pointermove={drag_to(day_under(event))}
      on.pointerup={@grip = none}
      on.pointercancel={put_back()}
    >
      for side in Side.all { <CountryRibbon side={side}/> }
      <VerdictRibbon/>
      <div class="veil" style.left="0" style.width="{percent(@span.start, @size)}%"></div>
      <div class="veil" style.right="0" style.width="{percent(@size - @span.end, @size)}%"></div>
      <div
        class="frame"
        id="frame"
        style.left="{percent(@span.start, @size)}%"
        style.width="{percent(@span.size(), @size)}%"
      ></div>
    </div>
    <Axis size={@size} steps={@size}/>
  </div>
  <CountryKey/>
}

view CountryRibbon(side: Side) {
  live runs = drawing.runs(desk.found.account(side).shown().days.map(drawing.country_at_end))
  live hues = drawing.hues(desk.found)

  <div class="ribbon" id="ribbon-{side.name}">
    for run in @runs key run.span.start {
      if run.value is some(country) {
        <Stretch span={run.span} label={country.label} data-hue={@hues.get(country)}>
          <span>{country.code}</span>
        </Stretch>
      } else {
        <Stretch span={run.span} label="Unknown" class="unknown"><span>"?"</span></Stretch>
      }
    }
  </div>
}

view VerdictRibbon() {
  <div class="ribbon" id="ribbon-counted">
    for run in drawing.runs(desk.found.verdicts) key run.span.start {
      <Stretch span={run.span} label={run.value.label} class="is-{run.value.name}">""</Stretch>
    }
  </div>
}

view Stretch(span: Span, label: Str, children: view(), ...div) {
  <div
    style.width="{percent(span.size(), desk.found.period.size())}%"
    data-tip="{label}: {wording.span(desk.found.period, span)}"
    ...
  >
    children()
  </div>
}

view CountryKey() {
  live hues = drawing.hues(desk.found)
  live legs = desk.found.diary.counted.legs + desk.found.documents.counted.legs

  <ul class="legend key">
    for country, hue in @hues {
      if @legs.any(it => it.from.country == country or it.to.country == country) {
        <li><i class="swatch" data-hue={hue}></i>{country.label}</li>
      }
    }
    <li><i class="swatch unknown"></i>"Unknown"</li>
  </ul>
}

// Labels the months of the period's first `size` days, on a scale that's `steps` days wide.
pub view Axis(size: Int, steps: Int) {
  <div class="axis" aria-hidden="true">
    for day in drawing.month_ticks(desk.found.period, size) {
      date = desk.found.period.date_of(day)
      <span style.left="{percent(day, steps)}%" class.year={date.month == 1}>
        if date.month == 1 { "{date.year}" } else { {locale.date(date, :short_month)} }
      </span>
    }
  </div>
}
