// The places where the diary and the documents don't agree, with the weightiest first.
import icons { Icon }
import locale
import ../desk
import ../dialogs
import ../explaining
import ../journey
import ../rules/clearing
import ../rules/gaps { Gap }
import ../rules/records { Side }
import ../rules/settling
import ../rules/weighing { Stake }
import ../wording
import ./set_aside_list { SetAsideList }

pub view GapList() {
  live can_clear = clearing.can_clear(desk.file, desk.found, desk.gaps_to_clear)

  <section class="sheet" aria-labelledby="gaps-title">
    <header class="sheet-head">
      <hgroup>
        <h2 id="gaps-title">"Gaps that matter most"</h2>
        <p>"A day stays uncertain until both accounts agree on it, or you rule."</p>
      </hgroup>
      if @can_clear {
        <button class="small no-print" on.click={dialogs.open(:clearing)}>
          "Clear the harmless gaps…"
        </button>
      }
    </header>
    <ol id="gaps" tabindex="-1">
      for stake in desk.stakes key stake.gap.span.start { <GapCard stake={stake}/> }
    </ol>
    if desk.stakes.is_empty() {
      <p class="all-clear">
        <Icon name={icons.circle_check}/>"The diary and the documents agree on every day."
      </p>
    }
  </section>
}

view GapCard(stake: Stake) {
  <li class="gap" class.idle={stake.weight == :no_effect}>
    <header>
      <h3>{explaining.headline(stake.gap)}</h3>
      <span class="badge" class.warning={stake.weight != :no_effect}>
        {explaining.verdict_on(stake.weight)}
      </span>
    </header>
    <p class="stake">
      "{wording.span(desk.found.period, stake.gap.span)} · "
      <b>{explaining.at_stake(stake, desk.window.span)}</b>
    </p>
    for broken in stake.gap.breaks key broken.leg {
      <p class="break">
        <b>"{locale.list(broken.sides.map(it => it.label))}: "</b>
        {explaining.sequence(desk.found.period, stake.gap, broken)}
      </p>
    }
    for middle in stake.gap.middles key middle {
      <p class="muted">{explaining.other_reading(middle)}</p>
    }
    if not stake.gap.ties.is_empty() and stake.gap.middles.is_empty() {
      <p class="muted">
        "Records have no times, and a date's travel here fits just as well in another order. "
        "So what's missing could be before that date or after it."
      </p>
    }
    <Comparison gap={stake.gap}/>
    <SetAsideList gap={stake.gap} can_reopen={true}/>
    if stake.gap.is_only_unordered() {
      <p class="muted">
        "Records have no times, so they don't show whether the overnight journey was between foreign countries. "
        "No ruling can give the order, so this stays uncertain."
      </p>
    } else {
      <Choices gap={stake.gap}/>
    }
  </li>
}

view Choices(gap: Gap) {
  live followable = Side.all.filter(side => settling.can_follow(gap, side))

  <div class="choices no-print">
    for side in @followable {
      <button class="small" on.click={dialogs.open(:ruling(gap.span, side))}>
        "Follow the {side.name}…"
      </button>
    }
    if not gap.breaks.is_empty() {
      <button class="small" on.click={dialogs.open(:ruling(gap.span, none))}>
        if gap.missing_trip() is not none {
          "Confirm the missing trip…"
        } else {
          "Rule on each record…"
        }
      </button>
    }
    <button class="small ghost" on.click={dialogs.open(:travel(:ticket, journey.wanted_in(gap)))}>
      "Add a document…"
    </button>
  </div>
}

// The disputed trips, as each side tells them.
view Comparison(gap: Gap) {
  live pairs = gap.disputed_pairs()

  if not @pairs.is_empty() {
    <div class="comparison">
      for side in Side.all {
        <div class="says-{side.name}">
          <h4>{side.label}</h4>
          for i, pair in @pairs key i {
            if pair.on(side) is some(trip) {
              <p>"{wording.route(trip)} " <small>{wording.trip_dates(trip)}</small></p>
            }
          }
          if @pairs.all(it => it.on(side) is none) {
            <p class="muted">
              if gap.set_aside.has_any_of(side) { "Set aside, as below" } else { "No record" }
            </p>
          }
        </div>
      }
    </div>
  }
}
