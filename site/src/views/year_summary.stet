// How much of the tax year is covered, what that's worth, and which windows show it.
import ../desk
import ../rules/coverage { Coverage }
import ../rules/tax_year { TaxYear }
import ../wording

pub view YearSummary(chosen: TaxYear, covered: Coverage) {
  <section class="sheet" id="tax-year" aria-labelledby="tax-year-title">
    <header class="sheet-head">
      <hgroup>
        <h2 id="tax-year-title">"Tax year {chosen.year}"</h2>
        <p>
          "A date is firmly covered if a met window has it, and possibly covered if a met or undecided one does. "
          "Only windows within the period were tried."
        </p>
      </hgroup>
    </header>
    <div class="parts">
      <dl id="covered">
        <Count label="Firmly covered" days={covered.firm} chosen={chosen} class="firm"/>
        <Count label="Possibly covered" days={covered.possible} chosen={chosen}/>
      </dl>
      <div>
        <h3>"Windows to cite"</h3>
        <ul id="cited">
          for window in covered.cited key window.span.start {
            <li>
              <button
                class="small"
                aria-current={window == desk.window}
                on.click={desk.slide_to(window.span.start)}
              >
                {wording.span(desk.found.period, window.span)}
              </button>
              <span>"{wording.days(window.days_of(covered.span))} of {chosen.year}"</span>
            </li>
          }
        </ul>
        if covered.cited.is_empty() {
          <p class="muted">"None, as no window that touches {chosen.year} is met."</p>
        }
      </div>
    </div>
  </section>
}

view Count(label: Str, days: Size, chosen: TaxYear, ...div) {
  <div ...>
    <dt>{label}</dt>
    <dd><b>{days}</b>" of {chosen.size()} days"</dd>
    if chosen.dollars(desk.file.rule, days) is some(dollars) and chosen.maximum is some(maximum) {
      <dd>
        <b class="dollars">"${dollars.with_commas()}"</b>" of ${maximum.with_commas()}"
      </dd>
    }
  </div>
}
