// Reads a machine's contents from JSON. README.md describes the format.
import json { Json }
import refill { Capacity, Costs, End, Spiral }
import time { Date }
import refill/forecast { DailySales, Forecast, Visit }
import refill/stock { Lot }

pub data Machine { visit: Visit, slots: List<Slot> }

// A named spiral, with all that it takes to plan it.
pub data Slot { name: Text, spiral: Spiral, stock: List<Lot>, forecast: Forecast, costs: Costs }

// Two spirals with one name would leave the driver to guess which instructions are for which.
pub data RepeatedName { name: Text }

RepeatedName is Shown {
  fn text(self) -> LogLine { "two spirals are named {@name}" }
}

type Name = Text where not it.is_blank(), "can't be blank"

data MachineFile { today: Date, next_visit: Date, spirals: List<SpiralEntry> }
  where today < next_visit, "next_visit must be after today"

MachineFile is Json

// `items` has no default, since a spiral that's wrongly taken to be empty would be overfilled.
data SpiralEntry {
  name: Name,
  capacity: Capacity,
  daily_sales: DailySales,
  load_end: End,
  items: List<Date>,
  fresh: List<Lot> = [],
  costs: Costs = Costs {},
} where items.size <= capacity, "has more items than its capacity"

pub fn read(source: [u8]) -> Machine {
  file = json.decode_strict<MachineFile>(source)
  visit = Visit { today: file.today, next: file.next_visit }

  var slots = List<Slot>(), names = Set<Text>()
  for entry in file.spirals {
    if names.has(entry.name) { fail RepeatedName { name: entry.name } }
    names.add(entry.name)
    slots.push(Slot {
      name: entry.name,
      spiral: Spiral { capacity: entry.capacity, load_end: entry.load_end, items: entry.items },
      stock: entry.fresh,
      forecast: Forecast { visit, daily_sales: entry.daily_sales },
      costs: entry.costs,
    })
  }

  Machine { visit, slots }
}
