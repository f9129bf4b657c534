// Every entry in a car's record, newest first, to correct or delete.
import fields
import icons { Icon }
import time { Date }
import extra/data_table { column }
import ../depot
import ../rules/cars { Car, Entry, EntryId, Kind }
import ../rules/runs
import ../rules/sheet
import ../rules/wheels { Length, wheel_name }
import ../words
import ./confirmation { confirm_saved }

data Row { date: Date, kind: Kind, smallest: Text, thinnest: Text, note: Text }

pub Row is fields.Fields

fn Row.id(self) -> EntryId { EntryId { date: @date, kind: @kind } }

pub view LogTab(car: Car, on.correct: Entry) {
  live rows = List.filled_by(car.entries.size, at => row_of(car.entries, at)).reversed()
  live columns = [
    column("date", "Date"),
    column("kind", "Entry"),
    column("smallest", "Smallest diameter", sortable: false),
    column("thinnest", "Thinnest flange", sortable: false),
    column("note", "Note", sortable: false, cell_class: "wrap"),
    data_table.actions_column("Changes", width: 96),
  ]
  live table = data_table.table(@rows, row => "{row.date} {row.kind.name}", @columns)

  fn delete(row: Row) {
    depot.remove_entry(car.id, row.id())
    confirm_saved("The {row.kind.noun} is deleted. Undo brings it back.", kind: :info)
  }

  <data_table.Table table={@table} label="Log">
    view cell(row, field) {
      date = words.day(row.date.day_number())
      match field {
        "date" => "{date}"
        "kind" => <span class="badge" class.warning={row.kind == :lathe}>{row.kind.label}</span>
        "actions" => <span class="entry-buttons">
          <button
            class="ghost icon small"
            aria-label="Correct the {row.kind.noun} of {date}"
            data-tip="See or correct"
            on.click={if car.entry(row.id()) is some(entry) { on.correct(entry) }}
          >
            <Icon name={icons.pencil}/>
          </button>
          <button
            class="ghost icon small"
            aria-label="Delete the {row.kind.noun} of {date}"
            data-tip="Delete"
            on.click={delete(row)}
          >
            <Icon name={icons.trash_2}/>
          </button>
        </span>
        else => "{@table.cell_text(row, field)}"
      }
    }
  </data_table.Table>
  <data_table.Footer table={@table}/>
}

fn row_of(entries: [Entry], at: Size) -> Row {
  entry = entries[at]
  Row {
    date: entry.date,
    kind: entry.kind,
    smallest: least(entry.readings.map(reading => reading.diameter)),
    thinnest: least(entry.readings.map(reading => reading.flange)),
    note: note_on(entries, at),
  }
}

fn least(sizes: [Length]) -> Text {
  wheel = sizes.find_min_by(size => size) else panic("a car has wheels")
  "{sizes[wheel]} on {wheel_name(wheel)}"
}

fn note_on(entries: [Entry], at: Size) -> Text {
  if entries[at].kind == :lathe { return "Wear is measured afresh from here." }
  if runs.shares_a_day(entries, at) {
    return "Left out of the wear rates, as it's on the day of a lathe visit."
  }

  if at == 0 { return "" }
  (before, after) = (entries[at - 1], entries[at])
  if runs.looks_reshaped(before, after) {
    return "A wheel has grown. Is a lathe visit missing? Wear is measured afresh from here."
  }

  for wheel, reading in after.readings {
    if sheet.has_dropped(before.readings[wheel], reading, after.day() - before.day()) {
      return "{wheel_name(wheel)} has lost more than wear would explain. Is a lathe visit missing? Until one is recorded, this counts as wear."
    }
  }

  ""
}
