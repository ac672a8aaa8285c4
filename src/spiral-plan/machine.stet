// Reads a machine's contents from JSON. README.md describes the format.
import json { Json }
import printf
import refill { Costs, End, Spiral }
import time { Date }
import unicode
import refill/forecast { DailySales, Forecast, Visit }
import refill/stock { Lot }

// This has the prover show that whatever the reader accepts meets the library's rules.
must only panic explicitly

pub data Machine { visit: Visit, slots: List<Slot> }

// A named spiral, with all that it takes to plan it.
pub data Slot { name: Text, spiral: Spiral, stock: List<Lot>, forecast: Forecast, costs: Costs }

// Two spirals with one name would leave the driver to guess which instructions are for which.
pub data RepeatedName { earlier: Text, name: Text }

RepeatedName is Shown {
  fn text(self) -> LogLine {
    if @earlier == @name { return "two spirals are named {@name}" }
    "two spirals have names that read the same: {@earlier} and {@name}"
  }
}

type Name = Text where not it.is_blank() and not reading_of(it).is_empty(), "can't be blank"

// Returns a key that two names share if a driver would read them the same on the sheet.
fn reading_of(name: Str) -> Text {
  printed = printf.replace_control_chars(name)
  visible = unicode.split_where(printed, unicode.is_default_ignorable).join("")
  unicode.name_key(unicode.words(visible).join(" "))
}

// The library has no limit, but a plan lists every item, so a far larger one could use up memory.
type FileCapacity = Int where 1 <= it <= 10_000

data MachineFile { today: Date, next_visit: Date, spirals: List<SpiralEntry> }
  where today < next_visit, "next_visit must be after today"

MachineFile is Json

// `items` has no default, since a spiral that's wrongly taken to be empty would be overfilled.
//
// The four rules below repeat those of Spiral and Forecast. Breaking one there is a caller's bug,
// and panics. Here the JSON reader tests them first, and so refuses the file and names the spiral.
data SpiralEntry {
  name: Name,
  capacity: FileCapacity,
  min_items: Size = 0,
  daily_sales: DailySales,
  slow_sales: DailySales? = none,
  busy_sales: DailySales? = none,
  load_end: End,
  items: List<Date>,
  fresh: List<Lot> = [],
  costs: Costs = Costs {},
}
  where items.size <= capacity, "has more items than its capacity",
    min_items <= capacity, "min_items can't be above capacity",
    (slow_sales else daily_sales) <= daily_sales, "slow_sales can't be above daily_sales",
    (busy_sales else daily_sales) >= daily_sales, "busy_sales can't be below daily_sales"

SpiralEntry is Json { null_is_none = false }

pub fn read(source: [u8]) -> Machine {
  file = json.decode_strict<MachineFile>(source)
  visit = Visit { today: file.today, next: file.next_visit }

  var slots = List<Slot>(), names_by_reading = Map<Text, Text>()
  for entry in file.spirals {
    reading = reading_of(entry.name)
    if names_by_reading.get(reading) is some(earlier) {
      fail RepeatedName { earlier, name: entry.name }
    }

    names_by_reading[reading] = entry.name
    slots.push(Slot {
      name: entry.name,
      spiral: Spiral {
        capacity: entry.capacity,
        load_end: entry.load_end,
        items: entry.items,
        min_items: entry.min_items,
      },
      stock: entry.fresh,
      forecast: Forecast {
        visit,
        daily_sales: entry.daily_sales,
        slow_sales: entry.slow_sales,
        busy_sales: entry.busy_sales,
      },
      costs: entry.costs,
    })
  }

  Machine { visit, slots }
}
