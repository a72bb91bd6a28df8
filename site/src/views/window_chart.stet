// The firm and possible counts of every window, over the slider that picks one.
import locale
import ../desk
import ../drawing { percent }
import ../wording
import ./timeline { Axis }

pub view WindowChart() {
  live windows = desk.found.windows
  live threshold = desk.found.rule.threshold
  live scale = drawing.scale_for(@windows, @threshold)
  live firm = @scale.line(@windows.map(it => it.tally.qualifying))
  live possible = @scale.line(@windows.map(it => it.tally.possible()))
  live last = @windows.size - 1
  live height = @scale.high - @scale.low
  live across = percent(desk.window.span.start, @last)

  <div class="chart">
    <div class="levels">
      <span style.top="{@scale.depth(@threshold)}%">"Needs {@threshold}"</span>
    </div>
    <div class="plot">
      <svg viewBox="0 0 {@last} {@height}" preserveAspectRatio="none" aria-hidden="true">
        <polygon class="under" points="0,{@height} {@firm.join(" ")} {@last},{@height}"/>
        <polygon class="between" points={(@possible + @firm.reversed()).join(" ")}/>
        <polyline class="possible" points={@possible.join(" ")}/>
        <polyline class="firm" points={@firm.join(" ")}/>
      </svg>
      <div class="threshold" style.top="{@scale.depth(@threshold)}%"></div>
      <div class="cursor" class.flipped={@across > 80.0} style.left="{@across}%">
        <b class="possible" style.top="{@scale.depth(desk.window.tally.possible())}%">
          <span>"{desk.window.tally.possible()} possible"</span>
        </b>
        <b class="firm" style.top="{@scale.depth(desk.window.tally.qualifying)}%">
          <span>"{desk.window.tally.qualifying} firm"</span>
        </b>
      </div>
      <input
        type="range"
        aria-label="Window start"
        aria-valuetext={locale.date(desk.found.period.date_of(desk.window.span.start))}
        min="0"
        max={@last}
        value={Int(desk.window.span.start)}
        on.input={desk.slide_to(value)}
      />
    </div>
    <span class="caption">"Starting"</span>
    <Axis size={@windows.size} steps={@last}/>
    <p id="all-windows">{wording.all_windows(@windows)}</p>
  </div>
}
