// A made-up fleet for a first visit. Each car is run through a few years of wear, inspections and
// lathe visits, so that its record hangs together.
import random
import time { Date }
import ./book { Book }
import ./cars { Car, Entry, Kind }
import ./forecast { Condition, WheelState }
import ./limits { example_limits }
import ./plans
import ./spares { Spare }
import ./suggestion
import ./wear { Rate, Wear }
import ./wheels { Layout, Length, Mm, Reading, Wheel }

const days_between_inspections = 56

// A visit that falls due in the last few days hasn't happened yet.
const waiting_days = 14

// `odd_wheel` wears at `odd_wear`, and the others at about `usual_wear`.
data Story {
  name: Text,
  layout: Layout = :four_axles,
  days: Int,
  diameter: Length,
  odd_wheel: Wheel,
  odd_wear: Wear,
}

const usual_wear = Wear { flange: 2.2, diameter: 4 }

const stories: List<Story> = [
  Story {
    name: "Coach 2041",
    days: 1010,
    diameter: 920,
    odd_wheel: 3,
    odd_wear: Wear { flange: 4.2, diameter: 4.6 },
  },
  Story {
    name: "Coach 2044",
    days: 1070,
    diameter: 882,
    odd_wheel: 4,
    odd_wear: Wear { flange: 3.6, diameter: 4.4 },
  },
  Story {
    name: "Coach 2047",
    days: 640,
    diameter: 905,
    odd_wheel: 0,
    odd_wear: Wear { flange: 3.7, diameter: 4.2 },
  },
  Story {
    name: "Motor 5512",
    days: 905,
    diameter: 914,
    odd_wheel: 6,
    odd_wear: Wear { flange: 4.9, diameter: 4.8 },
  },
  Story {
    name: "Motor 5518",
    days: 830,
    diameter: 899,
    odd_wheel: 1,
    odd_wear: Wear { flange: 4, diameter: 4.5 },
  },
  Story {
    name: "Loco 407",
    layout: :six_axles,
    days: 1190,
    diameter: 920,
    odd_wheel: 10,
    odd_wear: Wear { flange: 5, diameter: 4.7 },
  },
  Story {
    name: "Wagon 88",
    layout: :two_axles,
    days: 530,
    diameter: 890,
    odd_wheel: 2,
    odd_wear: Wear { flange: 2, diameter: 5.6 },
  },
  Story { name: "Coach 2050", days: 9, diameter: 920, odd_wheel: 0, odd_wear: usual_wear },
]

pub fn example_book(today: Int) -> Book {
  Book {
    limits: example_limits,
    cars: List.filled_by(stories.size, i => lived(i + 1, stories[i], today)),
    spares: [
      shelved("WS-1187", 862.5, 861.8, 31.2),
      shelved("WS-1240", 884, 884.3, 28.5),
      shelved("WS-0963", 851, 851.2, 32),
      shelved("WS-0871", 849.6, 849.9, 28.4),
    ],
  }
}

fn shelved(serial: Str, left: Length, right: Length, flange: Length) -> Spare {
  Spare {
    serial,
    left: Reading { diameter: left, flange },
    right: Reading { diameter: right, flange },
    is_example: true,
  }
}

fn lived(id: Int, story: Story, today: Int) -> Car {
  var chance = random.new(u64(id))
  var car = Car(id, story.name, story.layout)
  car.is_example = true
  var truth = when_new(story, today - story.days, edit chance)

  for day in today - story.days..today by days_between_inspections {
    if truth.next_due(example_limits) is some(due) and due.day < min(day, today - waiting_days) {
      truth = plans.condition_after(
        truth,
        due.day,
        suggestion.suggested_steps(example_limits, truth, due.day),
      )
      record(edit car, due.day, :lathe, truth.sizes_on(due.day))
    }

    record(edit car, day, :inspection, truth.sizes_on(day).map(size => gauged(size, edit chance)))
  }

  car
}

fn when_new(story: Story, day: Int, edit chance: random.Rng) -> Condition {
  wheels = story.layout.wheels().map(wheel => WheelState {
    size: Reading { diameter: story.diameter, flange: example_limits.full_flange },
    wear: if wheel == story.odd_wheel { story.odd_wear } else { varied(usual_wear, edit chance) },
  })

  Condition { day, layout: story.layout, wheels, has_rates: true }
}

fn varied(wear: Wear, edit chance: random.Rng) -> Wear {
  Wear {
    flange: Rate.units(wear.flange.units + chance.below(160) - 100),
    diameter: Rate.units(wear.diameter.units + chance.below(50)),
  }
}

// A gauge can be a tenth out either way.
fn gauged(size: Reading, edit chance: random.Rng) -> Reading {
  Reading {
    diameter: size.diameter + Mm.units(chance.below(3) - 1),
    flange: size.flange + Mm.units(chance.below(3) - 1),
  }
}

fn record(edit car: Car, day: Int, kind: Kind, take readings: List<Reading>) {
  car.add(Entry { date: Date.from_day_number(day), kind, readings }) catch _ {
    panic("a story has one entry of a kind on a day")
  }
}
