// An inspection sheet as it's being typed, and the checks that it gets on its way into the book.
import time { Date }
import ./cars { Car, Entry, EntryId, Kind, earliest_year }
import ./limits { Limits }
import ./runs
import ./spares { Side, Spare }
import ./wear { Measure, days_in_a_year }
import ./wheels { Layout, Length, Mm, Reading, Wheel }

pub data Cells { diameter: Text = "", flange: Text = "" }

pub fn Cells.of(reading: Reading) -> Cells {
  Cells { diameter: "{reading.diameter}", flange: "{reading.flange}" }
}

// `spares` has a serial for each axle, which is empty if no spare went on it. A correction has
// none.
pub data Sheet { date: Date?, kind: Kind, cells: List<Cells>, spares: List<Text> = [] }

pub fn Sheet.blank(layout: Layout, date: Date, kind: Kind) -> Sheet {
  cells = List.filled(layout.wheel_count(), Cells {})
  Sheet { date, kind, cells, spares: List.filled(layout.axle_count(), "") }
}

pub fn Sheet.of(entry: Entry) -> Sheet {
  Sheet { date: entry.date, kind: entry.kind, cells: entry.readings.map(Cells.of) }
}

pub fn Sheet.fitted(self) -> List<Text> {
  if @kind == :lathe { @spares.filter(serial => not serial.is_empty()) } else { [] }
}

// Reads a size with a decimal point or a decimal comma. One such as 1,000 could mean two things.
pub fn read_length(text: Str) -> Length? {
  number = text.trim().replace(",", ".")
  if not number.bytes.all(c => c.is_digit() or c == '.') { return none }
  if number.cut('.') is (_, some(decimals)) and decimals.size > 2 { return none }
  Length.of(try Mm.read(number))
}

// No wheel measures nothing, so a zero is taken for a cell that was skipped.
pub fn read_size(text: Str) -> Length? {
  size = try read_length(text)
  if size > 0 { size } else { none }
}

pub type Problem = no_date | in_the_future | unreadable(Wheel, Measure)

pub fn Sheet.entry(self, today: Date) -> Entry {
  date = @date else fail Problem.no_date
  if date.year < earliest_year { fail Problem.no_date }
  if date > today { fail Problem.in_the_future }

  var readings = List<Reading>()
  for wheel, cells in @cells {
    diameter = read_size(cells.diameter) else fail Problem.unreadable(wheel, :diameter)
    flange = read_size(cells.flange) else fail Problem.unreadable(wheel, :flange)
    readings.push(Reading { diameter, flange })
  }

  Entry { date, kind: @kind, readings }
}

// The entry that this sheet would follow. `replacing` is the one that it corrects, if any.
pub fn Sheet.previous(self, car: Car, replacing: EntryId?) -> read Entry? {
  date = try @date
  car.entries.last_where(
    entry => entry.id() != replacing
      and (entry.date < date
        or (entry.date == date and entry.kind == :inspection and @kind == :lathe))
  )
}

// Whether this is an inspection on the day of a lathe visit, which is taken to come before the cut.
// A visit that's being corrected doesn't count, since the sheet would take its place.
pub fn Sheet.counts_as_before_a_cut(self, car: Car, replacing: EntryId?) -> Bool {
  date = @date else return false
  visit = EntryId { date, kind: :lathe }
  @kind == :inspection and car.entry(visit) is not none and replacing != visit
}

// A reading that can be saved, but is more likely to be a mistake than to be true.
pub type Doubt = out_of_range | has_grown | has_dropped

pub fn Sheet.doubts(self, previous: read Entry?, limits: Limits) -> List<(Wheel, Doubt)> {
  var doubts = List<(Wheel, Doubt)>()
  for wheel, cells in @cells {
    diameter = read_size(cells.diameter) else continue
    flange = read_size(cells.flange) else continue
    reading = Reading { diameter, flange }
    if not is_plausible(reading, limits) {
      doubts.push((wheel, :out_of_range))
    } else if @kind == :inspection and previous is some(entry) and @date is some(date) {
      days = date.day_number() - entry.day()
      if runs.has_grown(entry.readings[wheel], reading) {
        doubts.push((wheel, :has_grown))
      } else if has_dropped(entry.readings[wheel], reading, days) {
        doubts.push((wheel, :has_dropped))
      }
    }
  }

  doubts
}

// A spare as it's being typed. Its sizes get the checks that a car's do.
pub data SpareSheet { serial: Text = "", left: Cells = Cells {}, right: Cells = Cells {} }

pub fn SpareSheet.of(spare: Spare) -> SpareSheet {
  SpareSheet { serial: spare.serial, left: Cells.of(spare.left), right: Cells.of(spare.right) }
}

pub data UnreadableSpare { side: Side, measure: Measure }

pub fn SpareSheet.spare(self) -> Spare {
  Spare { serial: @serial, left: @reading(:left), right: @reading(:right) }
}

pub fn SpareSheet.doubts(self, limits: Limits) -> List<Side> {
  Side.all.filter(side => {
    reading = @reading(side) catch _ { return false }
    not is_plausible(reading, limits)
  })
}

fn SpareSheet.reading(self, side: Side) -> Reading {
  cells = if side == :left { @left } else { @right }
  diameter = read_size(cells.diameter) else fail UnreadableSpare { side, measure: :diameter }
  flange = read_size(cells.flange) else fail UnreadableSpare { side, measure: :flange }
  Reading { diameter, flange }
}

fn is_plausible(reading: Reading, limits: Limits) -> Bool {
  limits.scrap_diameter - 20 <= reading.diameter <= limits.new_diameter + 10
    and limits.thinnest_flange - 8 <= reading.flange <= limits.full_flange + 3
}

// These allow for a gauge's error, and for several times the usual wear.
pub fn has_dropped(before: Reading, after: Reading, days: Int) -> Bool {
  years = F64(days) / F64(days_in_a_year)
  F64(before.diameter - after.diameter) > 3.0 + 20.0 * years
    or F64(before.flange - after.flange) > 1.5 + 12.0 * years
}

expect [" 851 ", "851.2", "851,2"].map(text => read_size(text)) == [851, 851.2, 851.2]
expect ["", "0", "-3", "851.25", "1,000", "10000", "8e2", "mm"].all(text => read_size(text) is none)

test "a drop is pointed out once it's more than a gauge's error and fast wear would explain" {
  before = Reading { diameter: 900, flange: 32 }

  // The most that a diameter and a flange can lose in this many days without a warning.
  cases: List<(Int, Length, Length)> = [
    (0, 3, 1.5), (30, 4.6, 2.4), (183, 13, 7.5), (365, 23, 13.5),
  ]
  for (days, diameter, flange) in cases {
    after = Reading { diameter: 900 - diameter, flange: 32 - flange }
    expect not has_dropped(before, after, days)
    expect has_dropped(before, Reading { ..after, diameter: after.diameter - 0.1 }, days)
    expect has_dropped(before, Reading { ..after, flange: after.flange - 0.1 }, days)
  }
}
