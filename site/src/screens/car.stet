// One car: when it's due, and tabs for the detail.
import widgets/tabs
import ../depot
import ../rules/cars { Car }
import ../rules/choices { Choices }
import ../rules/fleet { Summary }
import ../rules/forecast { Condition }
import ../rules/wear
import ../words
import ./frame { Frame }
import ./plan_tab { PlanTab }
import ./wear_tab { WearTab }

pub table Tab | label: Str {
  wear        | "Wear"
  plan        | "Lathe plan"
}

pub view CarScreen(id: Int, edit tab: Tab = :wear) at "/cars/{id}" in Frame {
  if depot.book.car(id) is some(car) {
    <title>"{car.name} · Wheel Wear Book"</title>
    <header>
      <hgroup><h1>{car.name}</h1><p>{car.layout.label}</p></hgroup>
    </header>
    <Verdict summary={fleet.summary_of(car, depot.limits, depot.today)}/>
    if forecast.condition_of(car) is some(condition) {
      <Details car={car} condition={condition} tab={edit @tab}/>
    }
  } else {
    <title>"No such car"</title>
    <div class="empty">
      <h1>"This car isn't in the book"</h1>
      <a class="button" href="/">"Back to the fleet"</a>
    </div>
  }
}

view Details(car: Car, condition: Condition, edit tab: Tab) {
  var choices = Choices {}

  // Choices that were made for one set of measurements don't carry over to the next.
  task start_over {
    restart on condition

    @choices = Choices {}
  }

  <tabs.Tabs
    id="car"
    aria-label="About this car"
    items={Tab.all}
    selected={@tab}
    on.select={@tab = value}
  >
    view label(each) { {each.label} }
  </tabs.Tabs>
  <tabs.Panel id="car" class="stack">
    match @tab {
      :wear => <WearTab car={car} condition={condition}/>
      :plan => <PlanTab condition={condition} choices={edit @choices}/>
    }
  </tabs.Panel>
}

view Verdict(summary: Summary) {
  <p class="alert verdict {words.tone(summary.urgency)}" role="status">
    <span>
      if summary.due is some(due) {
        <b>"Due at the lathe on {words.day(due.day)}, {words.from_today(due.day, depot.today)}."</b>
        " {words.cause(due.cause, summary.layout)}."
      } else if summary.urgency == :fine {
        <b>"No lathe visit is in sight."</b>
        " No wheel reaches a limit within {forecast.horizon_years} years."
      } else {
        <b>"No forecast yet."</b>
        " It takes two sets of measurements at least {wear.shortest_run_days} days apart, with no lathe visit between them."
      }
    </span>
  </p>
}
