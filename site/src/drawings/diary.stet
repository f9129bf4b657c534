// The year ahead as a length of track, with each car standing in the month that it's due.
import locale
import ../rules/fleet { Slot }
import ../words

// A busy month shows its first few cars. The table below has them all.
const cars_shown = 4

pub view Diary(slots: List<Slot>) {
  <div class="diary" role="group" aria-label="The lathe's diary" tabindex="0">
    <ol>
      for i, slot in slots key i {
        <li class.now={slot.month is none}>
          <h2>{heading(slot, shows_year: i == 1)}</h2>
          for car in slot.cars.first_items(cars_shown) {
            <a class="carriage" data-urgency={car.urgency.name} href="/cars/{car.id}">
              <b>{car.name}</b>
              if car.due is some(due) { <small>" {words.day_of_year(due.day)}"</small> }
            </a>
          }
          if slot.cars.size > cars_shown { <small>"and {slot.cars.size - cars_shown} more"</small> }
        </li>
      }
    </ol>
  </div>
}

fn heading(slot: Slot, shows_year: Bool) -> Text {
  month = slot.month else return "Now"
  name = locale.month_name(month.month, short: true)
  if shows_year or month.month == 1 { "{name} {month.year}" } else { name }
}
