// One car: when it's due, and tabs for the detail.
import icons { Icon }
import router
import widgets/dialog
import widgets/menus
import widgets/tabs
import ../depot
import ../rules/cars { Car }
import ../rules/choices { Choices }
import ../rules/fleet { Summary }
import ../rules/forecast { Condition }
import ../rules/sheet { Sheet }
import ../rules/wear
import ../words
import ./car_dialog { RenameDialog }
import ./entry_dialog { EntryDialog, Opening }
import ./frame { Frame }
import ./log_tab { LogTab }
import ./plan_tab { PlanTab }
import ./wear_tab { WearTab }

pub table Tab | label: Str {
  wear        | "Wear"
  plan        | "Lathe plan"
  log         | "Log"
}

pub view CarScreen(id: Int, edit tab: Tab = :wear) at "/cars/{id}" in Frame {
  if depot.book.car(id) is some(car) {
    // Another tab can give this id to a car with other wheels, by restoring a backup.
    <CarPage key={car.layout.name} car={car} tab={edit @tab}/>
  } else {
    <title>"No such car"</title>
    <div class="empty">
      <h1>"This car isn't in the book"</h1>
      <a class="button" href="/">"Back to the fleet"</a>
    </div>
  }
}

view CarPage(car: Car, edit tab: Tab) {
  var opening: Opening? = none

  <title>"{car.name} · Wheel Wear Book"</title>
  <header>
    <hgroup><h1>{car.name}</h1><p>{car.layout.label}</p></hgroup>
    <CarMenu car={car}/>
    <button
      class="primary screen-only"
      on.click={@opening = Opening { sheet: Sheet.blank(car.layout, depot.date, :inspection) }}
    >
      <Icon name={icons.ruler}/>"Record measurements"
    </button>
  </header>
  if forecast.condition_of(car, depot.limits) is some(condition) {
    <Verdict summary={fleet.summary_of(car, depot.limits, depot.today)}/>
    <Details car={car} condition={condition} tab={edit @tab} on.open={@opening = value}/>
  } else {
    <div class="empty">
      <h2>"Nothing has been measured yet"</h2>
      <p>
        "Record each wheel's diameter and flange. A second inspection, a month or more later, gives a forecast."
      </p>
    </div>
  }
  if @opening is some(opened) {
    <EntryDialog car={car} opening={opened} on.close={@opening = none}/>
  }
}

view CarMenu(car: Car) {
  var is_renaming = false

  action remove() {
    skip if running

    detail = "Its log has {car.entries.size.with_noun("entry", "entries")}, which will go with it."
    if await dialog.confirm("Remove {car.name}?", detail, accept: "Remove", is_destructive: true) {
      router.push("/")
      depot.remove_car(car.id)
    }
  }

  <menus.Menu class="ghost icon screen-only" aria-label="More for this car">
    view label() { <Icon name={icons.ellipsis}/> }
    <menus.MenuItem on.click={@is_renaming = true}>"Rename"</menus.MenuItem>
    <menus.MenuItem on.click={remove()}>"Remove this car"</menus.MenuItem>
  </menus.Menu>
  if @is_renaming {
    <RenameDialog id={car.id} old_name={car.name} on.close={@is_renaming = false}/>
  }
}

view Details(car: Car, condition: Condition, edit tab: Tab, on.open: Opening) {
  var choices = Choices {}

  // Choices that were made for one set of measurements don't carry over to the next.
  task start_over {
    restart on condition

    @choices = Choices {}
  }

  <tabs.Tabs
    id="car"
    aria-label="About this car"
    items={Tab.all}
    selected={@tab}
    on.select={@tab = value}
  >
    view label(each) { {each.label} }
  </tabs.Tabs>
  <tabs.Panel id="car" class="stack">
    match @tab {
      :wear => <WearTab car={car} condition={condition}/>
      :plan => <PlanTab
        car_id={car.id}
        condition={condition}
        choices={edit @choices}
        on.record={on.open(Opening {
          sheet: Sheet { ..Sheet.blank(car.layout, depot.date, :lathe), spares: value.spares },
          planned: value,
        })}
      />
      :log => <LogTab
        car={car}
        on.correct={on.open(Opening { sheet: Sheet.of(value), replacing: value })}
      />
    }
  </tabs.Panel>
}

view Verdict(summary: Summary) {
  <p class="alert verdict {words.tone(summary.urgency)}" role="status">
    <span>
      if summary.due is some(due) {
        <b>"Due at the lathe on {words.day(due.day)}, {words.from_today(due.day, depot.today)}."</b>
        " {words.cause(due.cause, summary.layout)}."
      } else if summary.urgency == :fine {
        <b>"No lathe visit is in sight."</b>
        " No wheel reaches a limit within {forecast.horizon_years} years."
      } else {
        <b>"No forecast yet."</b>
        " It takes two sets of measurements at least {wear.shortest_run_days} days apart, with no lathe visit between them."
      }
    </span>
  </p>
}
