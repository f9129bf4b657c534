// Says that the book has made-up cars or spares, for as long as it has any.
import ../depot

pub view ExampleNote() {
  live has_cars = depot.book.cars.any(car => car.is_example)
  live has_spares = depot.book.spares.any(spare => spare.is_example)

  if @has_cars or @has_spares {
    <p class="example-note muted">
      if @has_cars {
        "This book comes with some made-up cars{if @has_spares { " and spares" } else { "" }}. "
        "Open a car to see its wear and its lathe plan. "
      } else {
        "This book comes with some made-up spares. "
      }
      <button class="link" on.click={depot.remove_examples()}>"Remove the examples"</button>
    </p>
  }
}
