// Turns the adviser's choices about one gap into a decision.
import ./dossier { Decision, Dossier }
import ./gaps { Gap }
import ./reconciliation { Reconciliation }
import ./records { Crossing, Record, Side }

// A crossing that the adviser can accept or reject, with the records that have it.
pub data Point { crossing: Crossing, evidence: List<Record>, is_confirmed: Bool }

pub fn points(file: Dossier, gap: Gap) -> List<Point> {
  claim every crossing in gap.ends() { result.any(it => it.crossing == crossing) }
  claim every point in result {
    gap.ends().has(point.crossing) and point.is_confirmed == file.is_confirmed(point.crossing)
  }

  in_force = file.in_force().map(it => it.record)
  ends = gap.ends()
  var found = List<Point>()
  for crossing in ends {
    if found.any(it => it.crossing == crossing) { continue }
    evidence = in_force.filter(it => it.crossing == crossing).sorted_by(it => Int(it.source))
    found.push(Point { crossing, evidence, is_confirmed: file.is_confirmed(crossing) })
  }

  found.sorted_by(it => it.crossing.date.day_number())
}

// A side can settle a gap only if its story holds together there, and is its own.
pub fn can_follow(gap: Gap, side: Side) -> Bool {
  gap.is_unbroken(side) and not gap.set_aside.has_all_of(side)
}

// The gap's crossings as one side has them.
pub fn version(gap: Gap, side: Side) -> List<Crossing> {
  gap.pairs
    .filter_map(it => it.on(side))
    .flat_map(it => it.ends())
    .filter(it => not gap.beyond.has(it))
}

// `accepted` is all that the adviser says happened in the gap, including any trip that no record
// has.
pub fn decide(file: Dossier, gap: Gap, accepted: [Crossing], reason: Str = "") -> Decision {
  // It confirms what she accepted and a side lacks, and rejects the rest of the gap's records.
  claim every it: Crossing {
    result.confirmed.has(it)
      == (accepted.has(it)
        and not (file.crossings(:diary).has(it) and file.crossings(:documents).has(it)))
  }

  claim every it: Crossing {
    result.rejected.has(it)
      == (gap.ends().has(it) and not accepted.has(it) and not file.is_confirmed(it))
  }

  (diary, documents) = (file.crossings(:diary), file.crossings(:documents))
  var confirmed = List<Crossing>()
  for crossing in accepted {
    is_agreed = diary.has(crossing) and documents.has(crossing)
    if not is_agreed and not confirmed.has(crossing) { confirmed.push(crossing) }
  }

  // What an earlier ruling confirmed stands until that ruling is reopened.
  rejected = gap.ends().filter(it => not accepted.has(it) and not file.is_confirmed(it))
  Decision { confirmed, rejected, reason }
}

// How things would stand after a decision. The ruling's date makes no difference to that.
pub fn preview(take file: Dossier, decision: Decision) -> Reconciliation {
  file.settle(decision, file.period.last)
  reconciliation.reconcile(file)
}
