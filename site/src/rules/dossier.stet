// One client's records, and the adviser's rulings on them.
import json { Json }
import time { Date }
import ./counting { Rule }
import ./period { Period }
import ./records { Crossing, Record, Side }
import ./route { Leg }
import ./tax_year { TaxYear }

pub data Entry { key id: Int, record: Record }

// The ids of the two ends of a journey that was entered whole. They outlast a correction.
pub data Link { departure: Int, arrival: Int }

// What the adviser has decided did happen, what didn't, and why. `journey` is one that she typed
// whole.
pub data Decision {
  confirmed: List<Crossing>,
  rejected: List<Crossing> = [],
  reason: Text = "",
  journey: Leg? = none,
}

// A ruling sets records aside by their ids, so one that's entered later is never set aside unseen.
pub data Ruling {
  key id: Int,
  made_on: Date,
  confirmed: List<Crossing>,
  set_aside: List<Int>,
  reason: Text,
  journey: Leg? = none,
}

pub type Dossier {
  pub client: Text,
  pub readonly period: Period,
  pub rule: Rule,
  pub readonly tax_year: TaxYear? = none,
  pub readonly entries: List<Entry> = [],
  pub readonly rulings: List<Ruling> = [],
  // This is none in a file from before they were kept, so read it by `whole`.
  pub readonly links: List<Link>? = none,
  next_id: Int = 1,
}
  claim if @tax_year is some(chosen) { @period.touches(chosen.year) }
  // No id is used twice, even in a file that has been edited by hand.
  claim every entry in @entries { entry.id < @next_id }
  claim every i in 1..@entries.size { @entries[i - 1].id < @entries[i].id }
  // allow(slow-guard): A ruling is made for a gap, and ten years have under 2,000 of those.
  claim every later in 0..@rulings.size {
    every earlier in 0..later { @rulings[earlier].id != @rulings[later].id }
  }
  claim every ruling in @rulings {
    ruling.id < @next_id and every id in ruling.set_aside { id < @next_id }
  }
  // Only `settle` makes a ruling, and nothing changes one.
  claim every method except [settle] {
    every ruling in @rulings { (old @rulings).has(ruling) }
  }

pub Dossier is Json { is_saved = true }

pub fn Dossier.new(client: Str, period: Period, rule: Rule) -> Dossier {
  claim result.entries.is_empty() and result.rulings.is_empty()

  Dossier { client, period, rule, links: some([]) }
}

// A tax year that the new period misses is cleared, and its maximum with it.
pub fn Dossier.set_period(edit self, covered: Period) {
  claim identical(self, Dossier { ..old self, period: covered, tax_year: @tax_year })
  claim @tax_year
    == if old @tax_year is some(chosen) and covered.touches(chosen.year) {
      some(chosen)
    } else {
      none
    }

  if @tax_year is some(chosen) and not covered.touches(chosen.year) { @tax_year = none }
  @period = covered
}

pub fn Dossier.set_tax_year(edit self, chosen: TaxYear?) {
  require chosen is not some(it) or @period.touches(it.year)
  claim identical(self, Dossier { ..old self, tax_year: chosen })

  @tax_year = chosen
}

pub fn Dossier.is_set_aside(self, id: Int) -> Bool { @rulings.any(it => it.set_aside.has(id)) }

pub fn Dossier.is_confirmed(self, crossing: Crossing) -> Bool {
  @rulings.any(it => it.confirmed.has(crossing))
}

// The entries that no ruling has set aside.
pub fn Dossier.in_force(self) -> List<Entry> {
  claim result == @entries.filter(it => not @is_set_aside(it.id))

  set_aside = Set.of(@rulings.flat_map(it => it.set_aside))
  prove every id: Int { set_aside.has(id) == @is_set_aside(id) }
  @entries.filter(it => not set_aside.has(it.id))
}

// What one side says, with the rulings applied.
pub fn Dossier.crossings(self, side: Side) -> List<Crossing> {
  // A side has its own records and what the adviser has confirmed, and borrows nothing else.
  claim every crossing: Crossing {
    result.has(crossing)
      == (@is_confirmed(crossing) or any entry in @entries {
        entry.record.crossing == crossing
          and entry.record.source.side == side
          and not @is_set_aside(entry.id)
      })
  }

  own = @in_force().filter(it => it.record.source.side == side).map(it => it.record.crossing)
  own + @rulings.flat_map(it => it.confirmed)
}

// An older file shows its journeys only by their ends' having been added one after the other.
// That's not trusted of stamps, which come singly.
fn Dossier.whole(self) -> List<Link> {
  if @links is some(kept) { return kept }
  var found = List<Link>()
  for at in 1..@entries.size {
    (left, landed) = (@entries[at - 1], @entries[at])
    if landed.id == left.id + 1
        and (left.record.crossing.direction, landed.record.crossing.direction)
          == (:departure, :arrival)
        and landed.record == Record { ..left.record, crossing: landed.record.crossing }
        and left.record.source != :stamp {
      found.push(Link { departure: left.id, arrival: landed.id })
    }
  }

  found
}

// The side's journeys that were entered whole and are in force, and those typed into rulings.
pub fn Dossier.journeys(self, side: Side) -> List<Leg> {
  own = @in_force().filter(it => it.record.source.side == side)
  ends = Map.of(own, it => (it.id, it.record.crossing))
  entered = @whole()
    .filter_map(it => Leg { from: try ends.get(it.departure), to: try ends.get(it.arrival) })
  (entered + @rulings.filter_map(it => it.journey)).filter(it => it.place() is :journey(_, _, _))
}

pub fn Dossier.has_records_in_period(self, side: Side) -> Bool {
  @entries.any(it => it.record.source.side == side and @period.has(it.record.crossing.date))
}

// Whether nothing at all has been recorded or confirmed in the period.
pub fn Dossier.is_blank(self) -> Bool {
  not Side.all.any(side => @has_records_in_period(side))
    and not @rulings.any(ruling => ruling.confirmed.any(it => @period.has(it.date)))
}

// The entry that already says this, from the same source. One that's been set aside has to have the
// same note too, or this may be another document, which the ruling didn't weigh.
pub fn Dossier.twin_of(self, record: Record) -> Entry? {
  alike = @entries.filter(
    it => it.record.source == record.source and it.record.crossing == record.crossing
  )
  alike.first_where(it => not @is_set_aside(it.id))
    else alike.first_where(it => it.record == record)
}

pub fn Dossier.is_repeat_of_one_set_aside(self, record: Record) -> Bool {
  @twin_of(record) is some(twin) and @is_set_aside(twin.id)
}

// Returns false, and adds nothing, if the record is there already.
pub fn Dossier.add(edit self, record: Record) -> ignorable Bool {
  claim @rulings == old @rulings
  claim if result {
    @entries == old @entries + [Entry { id: old @next_id, record }]
      and not @is_set_aside(old @next_id)
  } else {
    identical(self, old self)
  }

  // No earlier ruling keeps a record from counting, unless this very one was there to be ruled on.
  claim (old @entries).any(it => it.record == record) or any entry in @entries {
    entry.record.source == record.source
      and entry.record.crossing == record.crossing
      and not @is_set_aside(entry.id)
  }

  if @twin_of(record) is not none { return false }
  @entries.push(Entry { id: @next_id, record })
  @next_id += 1
  true
}

// Adds a journey's two ends, or a lone one. A journey is noted as whole even if its ends are
// repeats.
pub fn Dossier.add_travel(edit self, ends: [Record]) {
  if @links is none { @links = @whole() }
  var ids = List<Int>()
  for record in ends {
    ids.push(
      if @add(record) { @next_id - 1 } else { @twin_of(record)?.id else panic("it's a repeat") }
    )
  }

  [departure, arrival] = ids else return
  link = Link { departure, arrival }
  if edit @links is some(kept) and not kept.has(link) { kept.push(link) }
}

// Any change but one to the note reopens the rulings that rested on the record.
pub fn Dossier.correct(edit self, id: Int, record: Record) {
  claim @entries == (old @entries).map(it => if it.id == id { Entry { id, record } } else { it })
  claim every entry in old @entries {
    if entry.id == id and entry.record.crossing != record.crossing {
      not @is_set_aside(id) and not @is_confirmed(entry.record.crossing)
    }
  }

  at = @entries.find_where(it => it.id == id) else return
  before = copy @entries[at]
  if record != (Record { ..before.record, note: record.note }) { @reopen_rulings_on(before) }
  @entries[at].record = record
}

pub fn Dossier.remove(edit self, id: Int) {
  claim every entry: Entry {
    @entries.has(entry) == ((old @entries).has(entry) and entry.id != id)
  }

  // A trip doesn't stay filled in once a record that it rested on has gone.
  claim every entry in old @entries {
    if entry.id == id { not @is_confirmed(entry.record.crossing) }
  }

  at = @entries.find_where(it => it.id == id) else return
  @reopen_rulings_on(@entries.remove(at))
}

fn Dossier.reopen_rulings_on(edit self, entry: Entry) {
  @rulings.retain(
    it => not it.set_aside.has(entry.id) and not it.confirmed.has(entry.record.crossing)
  )
}

// This is the only way for a crossing to count without a record of it on each side.
pub fn Dossier.settle(edit self, decision: Decision, today: Date) {
  claim @entries == old @entries
  claim every crossing: Crossing {
    @is_confirmed(crossing) == (old @is_confirmed(crossing) or decision.confirmed.has(crossing))
  }

  // It sets aside the records of what was rejected, and no others.
  claim every entry in @entries {
    @is_set_aside(entry.id)
      == ((old self).is_set_aside(entry.id) or decision.rejected.has(entry.record.crossing))
  }

  prove every later in 0..@entries.size {
    every earlier in 0..later { @entries[earlier].id < @entries[later].id }
  }

  prove every one in @entries {
    every other in @entries { one.id != other.id or one == other }
  }

  rejected = @in_force().filter(it => decision.rejected.has(it.record.crossing))
  set_aside = rejected.map(it => it.id)
  prove every entry in @entries { set_aside.has(entry.id) == rejected.has(entry) }

  @rulings.push(Ruling {
    id: @next_id,
    made_on: today,
    confirmed: decision.confirmed,
    set_aside,
    reason: decision.reason,
    journey: decision.journey,
  })

  @next_id += 1
}

pub fn Dossier.reopen(edit self, ruling_id: Int) {
  claim @entries == old @entries
  claim @rulings == (old @rulings).filter(it => it.id != ruling_id)

  @rulings.retain(it => it.id != ruling_id)
}
