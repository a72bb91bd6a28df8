// The answer for the window that's showing.
import ../desk
import ../drawing { percent }
import ../explaining
import ../rules/counting { Tally }
import ../rules/records { Side }
import ../wording

pub view Summary() {
  live tally = desk.window.tally

  <section class="summary" aria-label="Result">
    <div class="stamp" data-outcome={desk.window.outcome.name} role="status">
      <strong id="outcome">{desk.window.outcome.label}</strong>
      <span id="window-dates">{wording.span(desk.found.period, desk.window.span)}</span>
    </div>
    <div class="figures">
      <dl id="counts">
        <div><dt>"Firm days"</dt><dd class="firm">{@tally.qualifying}</dd></div>
        <div><dt>"Possible days"</dt><dd>{@tally.possible()}</dd></div>
      </dl>
      <p id="standing">
        <span>{wording.standing(@tally, desk.found.rule.threshold)}</span>
        if desk.stakes.first() is some(first) and first.weight != :no_effect {
          <a href="#gaps-title" class="no-print">
            "Start here: {explaining.headline(first.gap)} ↓"
          </a>
        }
      </p>
      <Meter tally={@tally} size={desk.window.span.size()} threshold={desk.found.rule.threshold}/>
    </div>
    for side in Side.all {
      if not desk.file.has_records_in_period(side) {
        <p class="alert warning">{without(side)}</p>
      }
    }
  </section>
}

table without(side: Side) -> Str {
  :diary     => "There's no diary yet, so the firm days rest on the documents alone."
  :documents => "There are no tickets or stamps yet, so the firm days rest on the diary alone."
}

// The window's days end to end, with a mark at the threshold.
view Meter(tally: Tally, size: Int, threshold: Int) {
  live parts = [
    (counting.Verdict.qualifying, tally.qualifying),
    (counting.Verdict.uncertain, tally.uncertain),
    (counting.Verdict.nonqualifying, tally.nonqualifying),
  ]

  <div class="meter" aria-hidden="true">
    for (verdict, count) in @parts key verdict {
      <span class="is-{verdict.name}" style.width="{percent(count, size)}%"></span>
    }
    <b style.left="{percent(min(threshold, size), size)}%"><small>{threshold}</small></b>
  </div>
  <ul class="legend" id="split">
    for (verdict, count) in @parts key verdict {
      <li><i class="swatch is-{verdict.name}"></i>"{count} {verdict.name}"</li>
    }
    <li class="total">"{size} dates in all"</li>
  </ul>
}
