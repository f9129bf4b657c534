import ./example { example_book }
import ./helpers { date }

const header = "car,date,entry,wheel,diameter,flange\n"

fn rows_for(car: Str, wheels: [Str], flange: Str = "30") -> Text {
  wheels.map(wheel => "{car},2027-01-05,inspection,{wheel},900,{flange}\n").join("")
}

fn read(text: Str) -> Book { merged(Book(), text, date("2027-03-01")) }

fn complaint(text: Str) -> Text {
  _ = read(text) catch refusal { return "{refusal.line}: {refusal.reason}" }
  "accepted"
}

test "what's written reads back, and reading it twice adds nothing" {
  var original = example_book(20_000)
  original.rename_car(1, "=1+1, \"Zoë\"")
  original.rename_car(2, "007")
  again = read(write(original))
  expect again.cars.map(car => (car.name, car.layout, car.entries))
    == original.cars.map(car => (car.name, car.layout, car.entries))
  expect merged(again, write(original), date("2027-03-01")) == again
}

test "a file may have semicolons, decimal commas, blank rows, and its rows and columns in any order" {
  rows = ["2r", "1l", "2l", "1r"].map(wheel => "{wheel};Elm;Lathe;2027-01-05;3{wheel[..1]},5;900\n")
  elm = read("Wheel;Car;Entry;Date;Flange; Diameter\n{rows.join("")};;;;;\n").cars[0]
  expect elm.layout == :two_axles and elm.entries[0].kind == :lathe
  expect elm.entries[0].readings.map(reading => reading.flange) == [31.5, 31.5, 32.5, 32.5]
}

test "a fault is reported with its line" {
  elm = header + rows_for("Elm", ["1L", "1R", "2L", "2R"])
  expect complaint(elm) == "accepted"
  expect complaint("") == "1: There's no column called “car”"
  expect complaint(elm + "Elm,2027\n") == "6: It isn't well-formed CSV"
  expect complaint(elm + rows_for("Elm", ["1R"])) == "6: Wheel 1R is there twice"
  expect complaint(elm + rows_for("Oak", ["7L"])) == "6: The wheel has to be one of 1L to 6R"
  expect complaint(elm + rows_for("Oak", ["1L", "2R"]))
    == "6: This inspection has no row for wheel 1R"
  expect complaint(elm + rows_for("ELM", ["1L", "1R", "2L", "2R", "3L"]))
    == "6: ELM has only 2 axles"
  expect complaint(elm + rows_for("ELM", ["1L", "1R", "2L", "2R"], flange: "29"))
    == "6: ELM already has a different inspection on 2027-01-05"
  expect complaint(elm.replace("Elm", " ")) == "2: The car has no name"
  expect complaint(elm.replace("01-05", "03-02")) == "2: The date is in the future"
  expect complaint(elm.replace("2027-01-05", "5/1/27"))
    == "2: The date has to be written like 2027-03-01"
  expect complaint(elm.replace(",30", ",thin")).starts_with("2: Sizes have to be in mm")
}

test "an entry that's neither kind is refused, so a lathe visit can't pass for an inspection" {
  elm = header + rows_for("Elm", ["1L", "1R", "2L", "2R"])
  expect complaint(elm.replace("inspection", each("lathe visit", "lahte", "")))
    == "2: The entry has to be “inspection” or “lathe”"
}

test "no text makes the reader panic" (text: Text) { _ = complaint(header + text) }
