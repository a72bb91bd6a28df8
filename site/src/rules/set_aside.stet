// The records that rulings have set aside from one side. lacking.stet says what that means for a
// gap.
import time { Date }
import ./dossier { Dossier, Ruling }
import ./records { Record, Side }

// Rulings are numbered from 1, as the page lists them.
pub data SetAside { record: Record, ruling_number: Int }

pub fn SetAside.date(self) -> Date { @record.crossing.date }

pub fn SetAside.side(self) -> Side { @record.source.side }

// They're in date order.
pub fn of(file: Dossier, side: Side) -> List<SetAside> {
  // It has each of the side's records that's set aside, with a ruling that did so, and no others.
  claim every entry in file.entries {
    if entry.record.source.side == side and file.is_set_aside(entry.id) {
      result.any(it => it.record == entry.record)
    }
  }

  claim every it in result {
    it.record.source.side == side
      and 1 <= it.ruling_number <= file.rulings.size
      and any entry in file.entries {
        entry.record == it.record and file.rulings[it.ruling_number - 1].set_aside.has(entry.id)
      }
  }

  numbers = ruling_numbers(file.rulings)
  file.entries
    .filter(it => it.record.source.side == side)
    .filter_map(it => SetAside { record: it.record, ruling_number: try numbers.get(it.id) })
    .sorted_by(it => it.date())
}

// The number of the ruling that has set aside each of those ids.
fn ruling_numbers(rulings: [Ruling]) -> Map<Int, Int> {
  claim every ruling in rulings {
    every id in ruling.set_aside { result.has(id) }
  }

  claim every id, number in result {
    1 <= number <= rulings.size and rulings[number - 1].set_aside.has(id)
  }

  var numbers = Map<Int, Int>()
  for at, ruling in rulings {
    for id in ruling.set_aside { numbers[id] = at + 1 }
  }

  numbers
}
