// Turns the adviser's choices about one gap into a decision.
import ./dossier { Decision, Dossier }
import ./gaps { Gap }
import ./reconciliation { Reconciliation }
import ./records { Crossing, Record, Side }

// A crossing that the adviser can accept or reject, with the records that have it.
pub data Point { crossing: Crossing, evidence: List<Record>, is_confirmed: Bool }

pub fn points(file: Dossier, gap: Gap) -> List<Point> {
  in_force = file.in_force().map(it => it.record)
  var found = List<Point>()
  for crossing in gap.pairs.flat_map(it => it.ends()) {
    if found.any(it => it.crossing == crossing) { continue }
    evidence = in_force.filter(it => it.crossing == crossing).sorted_by(it => Int(it.source))
    found.push(Point { crossing, evidence, is_confirmed: file.is_confirmed(crossing) })
  }

  found.sorted_by(it => it.crossing.date.day_number())
}

// A side can settle a gap only if its own story holds together there.
pub fn can_follow(gap: Gap, side: Side) -> Bool { not gap.breaks.any(it => it.sides.has(side)) }

// The gap's crossings as one side has them.
pub fn version(gap: Gap, side: Side) -> List<Crossing> {
  gap.pairs.filter_map(it => it.on(side)).flat_map(it => it.ends())
}

// `accepted` is all that the adviser says happened in the gap, including any trip that no record
// has.
pub fn decide(file: Dossier, gap: Gap, accepted: [Crossing], reason: Str = "") -> Decision {
  claim every crossing in result.confirmed { accepted.has(crossing) }
  claim every crossing in result.rejected { not accepted.has(crossing) }

  (diary, documents) = (file.crossings(:diary), file.crossings(:documents))
  var confirmed = List<Crossing>()
  for crossing in accepted {
    is_agreed = diary.has(crossing) and documents.has(crossing)
    if not is_agreed and not confirmed.has(crossing) { confirmed.push(crossing) }
  }

  // What an earlier ruling confirmed stands until that ruling is reopened.
  open = points(file, gap).filter(it => not it.is_confirmed).map(it => it.crossing)
  Decision { confirmed, rejected: open.filter(it => not accepted.has(it)), reason }
}

// How things would stand after a decision. The ruling's date makes no difference to that.
pub fn preview(take file: Dossier, decision: Decision) -> Reconciliation {
  file.settle(decision, file.period.last)
  reconciliation.reconcile(file)
}
