// What the adviser enters: departures and arrivals, each from a diary, a ticket or a stamp.
import time { Date }
import ./countries { Country }

pub table Direction | label: Str {
  arrival           | "Arrival"
  departure         | "Departure"
}

// One end of a journey, on the local date where it happened.
pub data Crossing { date: Date, direction: Direction, country: Country }

pub fn departure(date: Date, country: Country) -> Crossing {
  Crossing { date, direction: :departure, country }
}

pub fn arrival(date: Date, country: Country) -> Crossing {
  Crossing { date, direction: :arrival, country }
}

// The two accounts of the client's travel, which are compared with each other.
pub table Side | label: Str {
  diary        | "Diary"
  documents    | "Documents"
}

pub fn Side.other(self) -> Side {
  if self == :diary { :documents } else { :diary }
}

pub table Source | label: Str | side: Side {
  diary          | "Diary"    | :diary
  ticket         | "Ticket"   | :documents
  stamp          | "Stamp"    | :documents
}

pub data Record { source: Source, crossing: Crossing, note: Text = "" }
