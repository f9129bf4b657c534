// Splits a car's record into runs, which are the stretches between its lathe visits. Wear is only
// ever measured inside a run, so metal that the lathe took off is never mistaken for it.
import ./cars { Car, Entry }
import ./wheels { Mm, Reading, Wheel }

part proofs/runs

// Wheels don't grow, so a gain of this much is more than a gauge's error.
const flange_gain_of_a_cut: Mm = 1.5
const diameter_gain_of_a_new_wheel: Mm = 3

// The positions of a run's first and last entries in its car's record. Only this file can make one.
pub type Run { pub readonly first: Size, pub readonly last: Size } where first <= last

pub fn Run.entry_count(self) -> Int { @last - @first + 1 }

// For claims. Going by dates alone, no lathe visit falls between two entries of the run or on
// either's day, unless it's the visit that the run starts from.
pub spec fn Run.crosses_no_visit(self, car: Car) -> Bool {
  @last < car.entries.size and every at, visit in car.entries {
    visit.kind != :lathe
      or at == @first
      or @first == @last
      or visit.day() < car.entries[@first].day()
      or visit.day() > car.entries[@last].day()
  }
}

pub fn runs_of(car: Car) -> List<Run> {
  claim every run in result { run.crosses_no_visit(car) }

  // The runs follow one another, and leave no entry out.
  claim result.is_empty() == car.entries.is_empty()
  claim every i, run in result {
    run.first == if i == 0 { 0 } else { result[i - 1].last + 1 }
      and run.last < car.entries.size
      and (i < result.size - 1 or run.last == car.entries.size - 1)
  }

  // A run ends just where it has to.
  claim every run in result {
    not is_joined(car.entries, run.first)
      and every at in run.first + 1..=run.last { is_joined(car.entries, at) }
  }

  var runs = List<Run>()
  for at in 0..car.entries.size {
    if is_joined(car.entries, at) {
      runs[runs.size - 1].last = at
    } else {
      runs.push(Run { first: at, last: at })
    }
  }

  prove every run in runs { run.crosses_no_visit(car) } by { joined_crosses_no_visit(car, run) }
  runs
}

// For claims: two records have the same dates, and every wheel changes by the same amount from each
// entry to the next, except on the days of lathe visits. There the sizes may jump in any way.
pub spec fn differ_only_at_visits(a: Car, b: Car) -> Bool {
  a.layout == b.layout
    and a.entries.size == b.entries.size
    and every at, entry in a.entries {
      entry.day() == b.entries[at].day() and entry.kind == b.entries[at].kind
    }
    and every at in 1..a.entries.size {
      is_a_lathe_day(a, a.entries[at].day())
        or every wheel in 0..a.layout.wheel_count() { moves_alike(a, b, at - 1, at, wheel) }
    }
}

spec fn is_a_lathe_day(car: Car, day: Int) -> Bool {
  any visit in car.entries { visit.kind == :lathe and visit.day() == day }
}

// For claims: a wheel changes by as much between these two entries in one record as in the other.
pub spec fn moves_alike(a: Car, b: Car, from: Int, to: Int, wheel: Int) -> Bool {
  require a.layout == b.layout
  require 0 <= from <= to < min(a.entries.size, b.entries.size)
    and 0 <= wheel < a.layout.wheel_count()

  (a0, a1) = (a.entries[from].readings[wheel], a.entries[to].readings[wheel])
  (b0, b1) = (b.entries[from].readings[wheel], b.entries[to].readings[wheel])
  a1.diameter - a0.diameter == b1.diameter - b0.diameter
    and a1.flange - a0.flange == b1.flange - b0.flange
}

// Whether wear may be measured from the entry before this one.
fn is_joined(entries: [Entry], at: Size) -> Bool {
  if at == 0 or entries[at].kind == :lathe { return false }
  not shares_a_day(entries, at) and not looks_reshaped(entries[at - 1], entries[at])
}

// Nothing says whether an inspection on the day of a lathe visit came before the cut or after it.
pub fn shares_a_day(entries: [Entry], at: Size) -> Bool {
  at + 1 < entries.size and entries[at + 1].day() == entries[at].day()
}

// Whether a car seems to have been to the lathe between two entries, which matters if nobody
// wrote the visit down.
pub fn looks_reshaped(before: Entry, after: Entry) -> Bool {
  claim result == any wheel in 0..min(before.readings.size, after.readings.size) {
    has_grown(before.readings[wheel], after.readings[wheel])
  }

  for wheel in 0..min(before.readings.size, after.readings.size) {
    if has_grown(before.readings[wheel], after.readings[wheel]) { return true }
  }

  false
}

pub fn has_grown(before: Reading, after: Reading) -> Bool {
  after.flange - before.flange >= flange_gain_of_a_cut
    or after.diameter - before.diameter >= diameter_gain_of_a_new_wheel
}
