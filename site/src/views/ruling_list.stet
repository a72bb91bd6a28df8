// What the adviser has confirmed and set aside, with her reasons.
import locale
import widgets/toasts
import ../commands
import ../desk
import ../rules/dossier { Ruling }
import ../wording

pub fn reopen(ruling_id: Int) {
  commands.reopen(ruling_id)
  toasts.show("Ruling reopened: {wording.counts(desk.window)}.")
}

pub view RulingList() {
  <ol class="list rulings" tabindex="-1">
    for i, ruling in desk.file.rulings { <RulingRow number={i + 1} ruling={ruling}/> }
  </ol>
  if desk.file.rulings.is_empty() {
    <p class="muted">"There are no rulings yet. Each gap that you settle will be listed here."</p>
  }
}

view RulingRow(number: Int, ruling: Ruling) {
  live set_aside = desk.file.entries.filter(it => ruling.set_aside.has(it.id))

  <li>
    <div>
      <h3>"Ruling {number} " <small>"made {locale.date(ruling.made_on)}"</small></h3>
      for i, crossing in ruling.confirmed key i {
        <p><b>"Confirmed: "</b>{wording.crossing(crossing)}</p>
      }
      for entry in @set_aside {
        <p>
          <b>"{entry.record.source.label} set aside: "</b>{wording.crossing(entry.record.crossing)}
        </p>
      }
      if not ruling.reason.is_empty() { <p><b>"Reason: "</b>{ruling.reason}</p> }
    </div>
    <button class="small no-print" aria-label="Reopen ruling {number}" on.click={reopen(ruling.id)}>
      "Reopen"
    </button>
  </li>
}
