// The missing documents that could change the result, as a list to send to the client.
import icons { Icon }
import widgets/toasts
import ../desk
import ../explaining
import ../rules/papers
import ../wording

live weighty = papers.worth_asking(desk.stakes)

action copy_list() {
  skip if running

  lines = @weighty.flat_map(it => explaining.wanted(it.gap)).map(it => "- {it}")
  if await Clipboard.write("Could you look for these?\n{lines.join("\n")}") {
    toasts.show("Copied the list.", kind: :success)
  } else {
    toasts.show("This browser wouldn't copy the list.", kind: :error)
  }
}

pub view Requests() {
  <section class="sheet" aria-labelledby="requests-title">
    <header class="sheet-head">
      <hgroup><h2 id="requests-title">"Documents that could change the result"</h2></hgroup>
      if not @weighty.is_empty() {
        <button class="small no-print" on.click={copy_list()}>
          <Icon name={icons.clipboard_copy}/>"Copy list"
        </button>
      }
    </header>
    <ul id="requests">
      for stake in @weighty key stake.gap.span.start {
        <li>
          <span class="worth">
            match stake.weight {
              :for_year(gain) if gain.days == 0 => "for {gain.year}, with others"
              :for_year(gain) => {
                "up to " <b>{wording.days(gain.days)}</b> " of {gain.year}"
              }
              else => { "up to " <b>{wording.days(stake.days)}</b> }
            }
          </span>
          <div>
            for i, paper in explaining.wanted(stake.gap) key i { <p>{paper}</p> }
          </div>
        </li>
      }
    </ul>
    if @weighty.is_empty() {
      <p class="muted" id="no-requests">
        "None for this window: its result stands whichever way the uncertain days go."
        if desk.window.outcome == :not_met and desk.best_window.outcome != :not_met {
          " Another window does better, so go to the best one."
        }
      </p>
    }
  </section>
}
