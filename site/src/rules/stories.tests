// Generates cars of every layout, with several lathe visits and with wheels that all differ, for
// the tests of rates and charts. A car comes with the stretches that its record was made from, so
// the model of a rate here uses none of the code that finds runs or fits lines.
import random
import time { Date }
import ./cars { Car, Entry, Kind }
import ./wear { Measure, Rate }
import ./wheels { Layout, Mm, Reading, Wheel }

// The days from each entry to the next. The last leads to the lathe visit that ends the stretch.
pub type Gap = Int where 1 <= it <= 90
pub type Gaps = List<Gap> where 1 <= it.size <= 5
pub data Stretch { gaps: Gaps, is_inspected_at_visit: Bool }
pub type Story = List<Stretch> where 1 <= it.size <= 5

// Returns the car, and the entries of each stretch.
pub fn lived(layout: Layout, story: Story, seed: u64) -> (Car, List<List<Entry>>) {
  var chance = random.new(seed), day = 20_000
  var entries = List<Entry>(), stretches = List<List<Entry>>()
  var sizes = layout.wheels().map(_ => Reading { diameter: 1000, flange: 40 })
  for number, stretch in story {
    // No wheel grows at a visit, so only its entry tells the code that there was one.
    if stretch.is_inspected_at_visit and number > 0 {
      entries.push(entry_on(day, :inspection, smaller(sizes, 60, edit chance)))
    }

    sizes = smaller(sizes, 60, edit chance)
    start = entries.size
    for at, gap in stretch.gaps {
      entries.push(entry_on(day, if at == 0 and number > 0 { :lathe } else { :inspection }, sizes))
      sizes = smaller(sizes, 12, edit chance)
      day += gap
    }

    stretches.push(entries[start..].list())
  }

  var car = Car(1, "Test car", layout)
  for entry in entries.reversed() {
    car.add(entry) catch _ { panic("the entries fit the car") }
  }

  (car, stretches)
}

fn entry_on(day: Int, kind: Kind, readings: List<Reading>) -> Entry {
  Entry { date: Date.from_day_number(day), kind, readings }
}

// A gauge's error can make a wheel seem a tenth larger.
fn smaller(sizes: [Reading], most_tenths: Int, edit chance: random.Rng) -> List<Reading> {
  sizes.map(size => Reading {
    diameter: size.diameter - Mm.units(chance.below(most_tenths) - 1),
    flange: size.flange - Mm.units(chance.below(most_tenths / 3) - 1),
  })
}

pub fn length_of(stretch: [Entry]) -> Int { stretch[stretch.size - 1].day() - stretch[0].day() }

pub fn size_in(entry: Entry, wheel: Wheel, measure: Measure) -> Mm {
  match measure {
    :flange => entry.readings[wheel].flange
    :diameter => entry.readings[wheel].diameter
  }
}

// Least squares in whole numbers, as a weighted average of the slopes between every two entries of
// a stretch. The rate has to be the nearest hundredth to that.
pub fn is_best_rate(rate: Rate, stretches: [List<Entry>], wheel: Wheel, measure: Measure) -> Bool {
  var lost = 0, spread = 0
  for stretch in stretches {
    weight = 60 / stretch.size
    for a in stretch {
      for b in stretch {
        days = b.day() - a.day()
        lost += weight * days * (size_in(a, wheel, measure) - size_in(b, wheel, measure)).units
        spread += weight * days * days
      }
    }
  }

  if lost <= 0 { rate == 0 } else { 2 * (rate.units * spread - lost * 3650).abs() <= spread }
}
