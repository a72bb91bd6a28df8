// The records that rulings have set aside in a gap, under each ruling's number.
import ../desk
import ../rules/gaps { Gap }
import ../wording
import ./ruling_list

pub view SetAsideList(gap: Gap, can_reopen: Bool = false) {
  live by_ruling = gap.set_aside.records
    .sorted_by(it => (it.ruling_number, it.date()))
    .group_by(it => it.ruling_number)

  for number, records in @by_ruling {
    <div class="set-aside">
      <div>
        <h4>"Set aside by ruling {number}"</h4>
        for i, it in records key i {
          <p><b>"{it.record.source.label}: "</b>{wording.crossing(it.record.crossing)}</p>
        }
      </div>
      if can_reopen {
        <button
          class="small no-print"
          on.click={ruling_list.reopen(desk.file.rulings[number - 1].id)}
        >
          "Reopen ruling {number}"
        </button>
      }
    </div>
  }
}
