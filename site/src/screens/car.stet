// One car: when it's due, and tabs for the detail.
import ../depot
import ../rules/cars { Car }
import ../rules/fleet { Summary }
import ../rules/forecast
import ../rules/wear
import ../words
import ./frame { Frame }
import ./wear_tab { WearTab }

pub view CarScreen(id: Int) at "/cars/{id}" in Frame {
  if depot.book.car(id) is some(car) {
    <title>"{car.name} · Wheel Wear Book"</title>
    <header>
      <hgroup><h1>{car.name}</h1><p>{car.layout.label}</p></hgroup>
    </header>
    <Verdict summary={fleet.summary_of(car, depot.limits, depot.today)}/>
    if forecast.condition_of(car) is some(condition) { <WearTab car={car} condition={condition}/> }
  } else {
    <title>"No such car"</title>
    <div class="empty">
      <h1>"This car isn't in the book"</h1>
      <a class="button" href="/">"Back to the fleet"</a>
    </div>
  }
}

view Verdict(summary: Summary) {
  <p class="alert verdict {words.tone(summary.urgency)}" role="status">
    <span>
      if summary.due is some(due) {
        <b>"Due at the lathe on {words.day(due.day)}, {words.from_today(due.day, depot.today)}."</b>
        " {words.cause(due.cause, summary.layout)}."
      } else if summary.urgency == :fine {
        <b>"No lathe visit is in sight."</b>
        " No wheel reaches a limit within {forecast.horizon_years} years."
      } else {
        <b>"No forecast yet."</b>
        " It takes two sets of measurements at least {wear.shortest_run_days} days apart, with no lathe visit between them."
      }
    </span>
  </p>
}
