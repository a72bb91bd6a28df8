// All that the counts rest on.
import widgets/tabs
import ../desk
import ./record_table { RecordTable }
import ./ruling_list { RulingList }
import ./trip_table { TripTable }

table Tab | label: Str {
  trips   | "Trips"
  records | "Records"
  rulings | "Rulings"
}

pub view Evidence() {
  var shown = Tab.trips

  fn size_of(tab: Tab) -> Int {
    match tab {
      :trips => desk.findings.pairs.size
      :records => desk.file.entries.size
      :rulings => desk.file.rulings.size
    }
  }

  <section class="sheet no-print" aria-labelledby="evidence-title">
    <header class="sheet-head">
      <hgroup>
        <h2 id="evidence-title">"The evidence"</h2>
        <p>
          "Departures and arrivals are paired into trips, and each side's trips with the other's."
        </p>
      </hgroup>
    </header>
    <tabs.Tabs
      id="evidence"
      aria-label="Evidence"
      items={Tab.all}
      selected={@shown}
      on.select={@shown = value}
    >
      view label(tab) { "{tab.label} ({size_of(tab)})" }
    </tabs.Tabs>
    <tabs.Panel id="evidence">
      match @shown {
        :trips => <TripTable/>
        :records => <RecordTable/>
        :rulings => <RulingList/>
      }
    </tabs.Panel>
  </section>
}
