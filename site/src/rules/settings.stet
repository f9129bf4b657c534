// The depot's limits as they're being typed, and why a set of them might be turned down.
import ./limits { CutRatio, Limits, Tolerances }
import ./sheet { read_length }
import ./wheels { Length }

pub table Setting   | label: Str {
  new_diameter      | "Diameter when new"
  scrap_diameter    | "Scrap size"
  full_flange       | "Full flange"
  thinnest_flange   | "Thinnest flange"
  least_flange_wear | "Least flange wear"
  cut_ratio         | "Cut per mm of flange"
  lightest_cut      | "Lightest cut"
  service_axle      | "On one axle, in service"
  service_bogie     | "On one bogie, in service"
  service_car       | "On one car, in service"
  lathe_axle        | "On one axle, off the lathe"
  lathe_bogie       | "On one bogie, off the lathe"
  lathe_car         | "On one car, off the lathe"
}

pub fn Setting.unit(self) -> Str {
  if self == :least_flange_wear { "mm a year" } else { "mm" }
}

table value_of(setting: Setting, limits: Limits) -> Length {
  :new_diameter      | _ => limits.new_diameter
  :scrap_diameter    | _ => limits.scrap_diameter
  :full_flange       | _ => limits.full_flange
  :thinnest_flange   | _ => limits.thinnest_flange
  :least_flange_wear | _ => limits.least_flange_wear
  :cut_ratio         | _ => limits.cut_ratio
  :lightest_cut      | _ => limits.lightest_cut
  :service_axle      | _ => limits.in_service.axle
  :service_bogie     | _ => limits.in_service.bogie
  :service_car       | _ => limits.in_service.car
  :lathe_axle        | _ => limits.off_lathe.axle
  :lathe_bogie       | _ => limits.off_lathe.bogie
  :lathe_car         | _ => limits.off_lathe.car
}

// There's a text for each setting, in the order of the table above.
pub data Typed { texts: List<Text> }

pub fn Typed.of(limits: Limits) -> Typed {
  Typed { texts: Setting.all.map(setting => "{value_of(setting, limits)}") }
}

pub data Refusal { setting: Setting, reason: Text }

// Each off-the-lathe limit, with its limit for service.
const difference_pairs: List<(Setting, Setting)> = [
  (:lathe_axle, :service_axle), (:lathe_bogie, :service_bogie), (:lathe_car, :service_car),
]

// What the form would refuse in the limits of a saved book or a backup, which open all the same.
pub fn faults_in(saved: Limits) -> List<Refusal> {
  claim result.is_empty() == saved.leave_room()

  difference_pairs
    .filter(((lathe, service)) => value_of(lathe, saved) >= value_of(service, saved))
    .map(((lathe, service)) => not_below(lathe, service))
}

pub fn Typed.limits(self) -> Limits {
  // This is what `suggestion.due_day_has_work` needs.
  claim if succeeds { result.leave_room() }

  @require_below(:scrap_diameter, :new_diameter)
  @require_below(:thinnest_flange, :full_flange)
  in_service = @tolerances(:service_axle, :service_bogie, :service_car)
  off_lathe = @tolerances(:lathe_axle, :lathe_bogie, :lathe_car)
  for (lathe, service) in difference_pairs { @require_below(lathe, service) }
  cut_ratio =
    CutRatio.of(@number(:cut_ratio)) else fail refusal(:cut_ratio, "has to be from 0.1 to 20")

  Limits {
    new_diameter: @number(:new_diameter),
    scrap_diameter: @number(:scrap_diameter),
    full_flange: @number(:full_flange),
    thinnest_flange: @number(:thinnest_flange),
    least_flange_wear: @number(:least_flange_wear),
    cut_ratio,
    lightest_cut: @number(:lightest_cut),
    in_service,
    off_lathe,
  }
}

fn Typed.tolerances(self, axle: Setting, bogie: Setting, car: Setting) -> Tolerances {
  @require_at_most(axle, bogie)
  @require_at_most(bogie, car)
  Tolerances { axle: @number(axle), bogie: @number(bogie), car: @number(car) }
}

fn Typed.number(self, setting: Setting) -> Length {
  read_length(@texts[Int(setting)])
    else fail refusal(setting, "needs a number, with at most one decimal place")
}

fn Typed.require_below(self, small: Setting, large: Setting) {
  if @number(small) >= @number(large) { fail not_below(small, large) }
}

fn Typed.require_at_most(self, small: Setting, large: Setting) {
  if @number(small) > @number(large) { fail refusal(small, "can't be more than “{large.label}”") }
}

fn not_below(small: Setting, large: Setting) -> Refusal {
  refusal(small, "has to be less than “{large.label}”")
}

fn refusal(setting: Setting, fault: Str) -> Refusal {
  Refusal { setting, reason: "“{setting.label}” {fault}." }
}

test "any limits read back as they were, unless a pair of them is equal" (given: Limits) {
  (lathe, service) = (given.off_lathe, given.in_service)
  if lathe.axle == service.axle or lathe.bogie == service.bogie or lathe.car == service.car {
    expect Typed.of(given).limits() fails refused and refused == faults_in(given)[0]
  } else {
    expect Typed.of(given).limits() == given
  }
}

test "a changed setting is taken or refused, and never panics" (setting: Setting, number: Length) {
  var typed = Typed.of(limits.example_limits)
  typed.texts[Int(setting)] = "{number}"
  taken = typed.limits() catch _ { return }
  expect value_of(setting, taken) == number
}
