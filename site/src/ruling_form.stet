// What the adviser has ticked and typed about one gap, and the decision that it comes to.
import ./journey { Journey, Mistake }
import ./rules/dossier { Decision, Dossier }
import ./rules/gaps { Gap }
import ./rules/records { Crossing, Side }
import ./rules/route { Leg }
import ./rules/settling

pub data RulingForm { ticked: List<Crossing>, adds_trip: Bool, trip: Journey, reason: Text = "" }

// Unless a side is being followed, every record starts out ticked.
pub fn RulingForm.new(gap: Gap, follows: Side?) -> RulingForm {
  // A missing trip has no dates until the adviser types them.
  claim result.trip.leaves is none and result.trip.lands is none

  sides = Side.all.filter(it => follows is none or it == follows)
  RulingForm {
    ticked: sides.flat_map(side => settling.version(gap, side)),
    adds_trip: follows is none and gap.missing_trip() is not none,
    trip: journey.wanted_in(gap),
  }
}

// Whether the form shows that this crossing happened, by a ticked box or in its fields.
pub spec fn RulingForm.shows(self, gap: Gap, crossing: Crossing) -> Bool {
  (gap.ends().has(crossing) and @ticked.has(crossing)) or (@adds_trip and @trip.names(crossing))
}

pub fn RulingForm.decision(self, file: Dossier, gap: Gap) -> Decision {
  claim if succeeds {
    every crossing in result.confirmed { @shows(gap, crossing) }
  }

  claim if succeeds {
    every crossing in result.rejected { gap.ends().has(crossing) and not @ticked.has(crossing) }
  }

  (first, last) = file.period.first_and_last(gap.span)
  added = if @adds_trip { @trip.crossings(first, last) } else { [] }

  // A tick outlasts its box if the record is deleted while the form is open.
  boxes = gap.ends()
  in_sight = @ticked.filter(it => boxes.has(it))
  decided = settling.decide(file, gap, in_sight + added, reason: @reason.trim())
  if decided.confirmed.is_empty() and decided.rejected.is_empty() {
    fail Mistake { message: "This would change nothing. Untick a record, or add what's missing." }
  }

  Decision { ..decided, journey: if added is [from, to] { Leg { from, to } } else { none } }
}
