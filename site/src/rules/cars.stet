// A car and its record of measurements, which is always in order and always complete.
import json { Json }
import time { Date }
import ./wheels { Layout, Reading }

pub table Kind | label: Str    | noun: Str {
  inspection   | "Inspection"  | "inspection"
  lathe        | "Lathe visit" | "lathe visit"
}

// An earlier year than this is a slip of the keys, such as 1027.
pub const earliest_year = 1900

// Dates end in 9999, and a forecast needs room to run on from its last entry.
const latest_year = 9000

// Every wheel's sizes on one day. For a lathe visit, they're the sizes that the car left with.
pub data Entry { date: Date, kind: Kind, readings: List<Reading> }
  where earliest_year <= date.year <= latest_year

// A day has at most one entry of each kind, so the two together name an entry.
pub data EntryId { date: Date, kind: Kind }

pub fn Entry.id(self) -> EntryId { EntryId { date: @date, kind: @kind } }

pub fn Entry.day(self) -> Int { @date.day_number() }

// On a day that has both, the inspection is listed before the lathe visit.
fn Entry.order(self) -> Int {
  2 * @day() + if @kind == :lathe { 1 } else { 0 }
}

// The claims below go by `order`, so this says what that means on the calendar.
pub proof fn order_is_by_date(a: Entry, b: Entry) {
  claim (a.order() == b.order()) == (a.day() == b.day() and a.kind == b.kind)
  claim (a.order() < b.order())
    == (a.day() < b.day() or (a.day() == b.day() and a.kind == :inspection and b.kind == :lathe))
  claim (a.day() < b.day()) == (a.date < b.date)
}

pub type Car {
  pub readonly id: Int,
  pub name: Text,
  pub readonly layout: Layout,
  pub readonly entries: List<Entry>,
  // The made-up cars of a first visit can be removed together, until someone changes them.
  pub is_example: Bool = false,
}
  claim every entry in @entries { entry.readings.size == @layout.wheel_count() }
  claim every at in 1..@entries.size { @entries[at - 1].order() < @entries[at].order() }

pub Car is Json

// The claim above compares neighbors, which is quick to check as a book loads. Any two entries are
// then in order, which this shows for the first `count` of them.
pub proof fn Car.is_in_order(self, count: Size) {
  require count <= @entries.size
  claim every later in 0..count {
    every earlier in 0..later { @entries[earlier].order() < @entries[later].order() }
  }

  if count > 0 { @is_in_order(count - 1) }
}

pub fn Car.new(id: Int, name: Str, layout: Layout) -> Car { Car { id, name, layout, entries: [] } }

pub fn Car.entry(self, id: EntryId) -> read Entry? {
  @entries.first_where(entry => entry.id() == id)
}

pub type EntryRefusal = already_there | wrong_wheel_count | has_changed

// Puts an entry in its place by date, so that an old inspection sheet can be typed in late.
pub fn Car.add(edit self, take entry: Entry) {
  claim succeeds
    == (entry.readings.size == @layout.wheel_count()
      and every other in old @entries { other.order() != entry.order() })
  claim if fails {
    identical(self, old self)
  } else {
    is_permutation(@entries, old @entries + [entry])
  }

  if entry.readings.size != @layout.wheel_count() { fail EntryRefusal.wrong_wheel_count }
  if @entries.any(other => other.order() == entry.order()) { fail EntryRefusal.already_there }
  position = @entries.find_where(other => other.order() > entry.order()) else @entries.size
  @entries.insert(position, entry)
}

pub fn Car.remove(edit self, id: EntryId) {
  // That entry goes, and no other. Losing a lathe visit would let wear be measured across it.
  claim every entry in @entries { entry.id() != id and (old @entries).has(entry) }
  claim every entry in old @entries { entry.id() == id or @entries.has(entry) }

  proof @is_in_order(@entries.size)
  if @entries.find_where(entry => entry.id() == id) is some(position) {
    _ = @entries.remove(position)
  }
}

// `seen` is the entry as it was when someone began to correct it.
pub fn Car.correct(edit self, seen: Entry, take corrected: Entry) {
  // No measurement is written over unless its corrector saw it.
  claim every entry in old @entries { entry == seen or @entries.has(entry) }
  claim if succeeds { (old @entries).has(seen) and @entries.has(corrected) }

  if not @entries.has(seen) { fail EntryRefusal.has_changed }
  proof @is_in_order(@entries.size)
  @remove(seen.id())
  @add(corrected)
}
