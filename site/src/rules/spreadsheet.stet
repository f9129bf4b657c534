// The measurements as a CSV file, with a row for each wheel of each entry.
import csv
import time { Date }
import ./book { Book }
import ./cars { Entry, Kind, earliest_year }
import ./sheet { read_size }
import ./wheels { Layout, Reading, Wheel, wheel_name }

pub const column_names: List<Text> = ["car", "date", "entry", "wheel", "diameter", "flange"]

pub fn write(book: Book) -> Text {
  var out = csv.Writer.for_people(',', [:words])
  out.write_row(column_names)
  for car in book.cars {
    for entry in car.entries {
      for wheel, size in entry.readings {
        out.write_row([
          car.name,
          "{entry.date}",
          entry.kind.name,
          wheel_name(wheel),
          "{size.diameter}",
          "{size.flange}",
        ])
      }
    }
  }

  // Excel needs this mark to read the file as UTF-8.
  "\u{feff}{out.take_text()}"
}

pub data Fault { line: Int, reason: Text }

// One car's rows for one entry, which begin on `line` but needn't be together.
data Group { line: Int, car: Text, date: Date, kind: Kind, readings: Map<Wheel, Reading> = Map() }

// Adds the cars and the entries that the book lacks. It never alters an entry that's there.
pub fn merged(book: Book, text: Str, today: Date) -> Book fails Fault {
  var merged_book = copy book
  groups = read_groups(text, today) catch csv.ParseError(error) {
    fail Fault { line: error.line, reason: "It isn't well-formed CSV" }
  }

  for group in groups { group.add_to(edit merged_book) }
  merged_book
}

fn read_groups(text: Str, today: Date) -> List<Group> {
  separator = csv.guess_separator(text)
  repaired = csv.repair(text, separator)
  var rows = csv.named_reader(repaired, separator)
  rows.rename_columns(name => name.trim().lower_ascii())
  if column_names.first_where(name => not rows.names.has(name)) is some(missing) {
    fail Fault { line: 1, reason: "There's no column called “{missing}”" }
  }

  var groups = Map<(Text, Date, Kind), Group>()
  while rows.next() {
    if rows.row.all(text_of_cell => text_of_cell.is_blank()) { continue }
    found = read_group(rows, today)
    edit group = groups.get_or_insert((found.car, found.date, found.kind), found)
    (wheel, reading) = read_wheel(rows)
    if group.readings.has(wheel) { fail fault(rows, "Wheel {wheel_name(wheel)} is there twice") }
    group.readings[wheel] = reading
  }

  groups.values()
}

fn read_group(rows: csv.Reader, today: Date) -> Group {
  date =
    Date.parse(cell(rows, "date")) else fail fault(rows, "The date has to be written like {today}")
  if date > today { fail fault(rows, "The date is in the future") }
  if date.year < earliest_year { fail fault(rows, "The date is before {earliest_year}") }
  kind = Kind.from_name(cell(rows, "entry").lower_ascii())
    else fail fault(rows, "The entry has to be “inspection” or “lathe”")
  Group { line: rows.line, car: csv.unescape_formula(cell(rows, "car")), date, kind }
}

fn read_wheel(rows: csv.Reader) -> (Wheel, Reading) {
  name = cell(rows, "wheel").upper_ascii()
  wheel = Layout.six_axles.wheels().first_where(each => wheel_name(each) == name)
    else fail fault(rows, "The wheel has to be one of 1L to 6R")
  unreadable = "Sizes have to be in mm, with at most one decimal place"
  diameter = read_size(cell(rows, "diameter")) else fail fault(rows, unreadable)
  flange = read_size(cell(rows, "flange")) else fail fault(rows, unreadable)
  (wheel, Reading { diameter, flange })
}

fn cell(rows: csv.Reader, name: Str) -> Text {
  (rows.get(name) else panic("the columns were checked")).trim()
}

fn fault(rows: csv.Reader, reason: Str) -> Fault { Fault { line: rows.line, reason } }

fn Group.add_to(self, edit book: Book) fails Fault {
  layout = book.car_named(@car)?.layout else @smallest_layout()
  entry = @entry(layout)
  id = book.car_named(@car)?.id
    else (book.add_car(@car, layout) catch _ { fail @fault("The car has no name") })
  if book.car(id)?.entries.has(entry) == true { return }

  book.change_car(id, car => car.add(entry)) catch _ {
    fail @fault("{@car} already has a different {@kind.noun} on {@date}")
  }
}

fn Group.smallest_layout(self) -> Layout {
  Layout.all.first_where(layout => @readings.all((wheel, _) => wheel < layout.wheel_count()))
    else panic("the largest layout has every wheel")
}

fn Group.entry(self, layout: Layout) -> Entry fails Fault {
  var readings = List<Reading>()
  for wheel in layout.wheels() {
    readings.push(
      @readings.get(wheel)
        else fail @fault("This {@kind.noun} has no row for wheel {wheel_name(wheel)}")
    )
  }

  if @readings.size > readings.size { fail @fault("{@car} has only {layout.axle_count()} axles") }
  Entry { date: @date, kind: @kind, readings }
}

fn Group.fault(self, reason: Str) -> Fault { Fault { line: @line, reason } }
