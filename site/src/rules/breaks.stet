// Gathers the breaks that begin in a gap, from both sides.
import ./period { Period, Span }
import ./reconciliation { Reconciliation }
import ./records { Side }
import ./route { Leg }

// Two crossings in a row that can't both be right unless another is missing.
pub data Break { leg: Leg, sides: List<Side> }

fn is_broken_in(period: Period, span: Span, leg: Leg) -> Bool {
  claim result == (leg.place() == :unknown and span.has(period.day_of(leg.from.date)))

  leg.is_break() and span.has(period.day_of(leg.from.date))
}

pub spec fn has_its_breaks(found: Reconciliation, span: Span, breaks: [Break]) -> Bool {
  (every leg in found.diary.shown().legs + found.documents.shown().legs {
    not is_broken_in(found.period, span, leg) or breaks.any(it => it.leg == leg)
  })
    and every broken in breaks {
      is_broken_in(found.period, span, broken.leg)
        and not broken.sides.is_empty()
        and broken.sides == sides_with(
          found.diary.shown().legs.has(broken.leg),
          found.documents.shown().legs.has(broken.leg),
        )
    }
}

table sides_with(in_diary: Bool, in_documents: Bool) -> List<Side> {
  true  | true  => [:diary, :documents]
  true  | false => [:diary]
  false | true  => [:documents]
  false | false => []
}

pub fn breaks_in(found: Reconciliation, span: Span) -> List<Break> {
  claim has_its_breaks(found, span, result)

  diary = found.diary.shown().legs.filter(leg => is_broken_in(found.period, span, leg))
  documents = found.documents.shown().legs.filter(leg => is_broken_in(found.period, span, leg))
  merged(diary, documents)
}

fn merged(diary: [Leg], documents: [Leg]) -> List<Break> {
  claim every leg: Leg {
    result.any(it => it.leg == leg) == (diary.has(leg) or documents.has(leg))
  }

  claim every it in result {
    it.sides == sides_with(diary.has(it.leg), documents.has(it.leg))
  }

  (in_diary, in_documents) = (Set.of(diary), Set.of(documents))
  legs = (diary.list() + documents.filter(leg => not in_diary.has(leg))).sorted_by(
    it => it.from.date.day_number()
  )
  legs.map(leg => Break { leg, sides: sides_with(in_diary.has(leg), in_documents.has(leg)) })
}
