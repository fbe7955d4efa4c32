import ./example { farmhouse }

fn number_from(field: Field, text: Str) -> F64? {
  var form = farmhouse()
  field.write(edit form, text)
  field.number_in(form)
}

test "a number may be written the Spanish way or the English way" {
  expect number_from(:volume, each("52,5", "52.5", " 52.500 ")) == 52.5
  expect number_from(:top_speed, each("2850", "2.850", "2,850", "2850.0")) == 2850.0
}

test "what isn't a number in the field's range is refused" {
  expect number_from(:volume, each("", "big", "-3", "0.5", "1000", "1,2,3", "NaN", "inf")) is none
  expect number_from(:watts, each("1.1", "750.5")) is none
}

test "only three digits after the mark make it one for thousands" {
  expect number_from(:watts, "1.1e3") == 1100.0
}

test "a field accepts both ends of its range, and nothing beyond them" {
  expect number_from(:volume, "1") == 1.0 and number_from(:volume, "999") == 999.0
  expect number_from(:volume, each("0.999", "999.001")) is none
}

// The proofs about the form rest on `read_number`, so they can't see a slip in it.
test "a number that's typed is the number that's read" (units: u16, thousandths: u16) {
  (mark, digits) = (each(".", ","), Int(thousandths) % 1000)
  text = "{units}{mark}{digits.zero_pad(3)}"
  exact = F64(Int(units) * 1000 + digits)
  expect read_number(text) == exact / 1000.0
  expect read_number(text, is_whole: true) == exact
  expect read_number(" {units} ", is_whole: each(true, false)) == F64(units)
}

test "each field keeps its own text" (first: Field, second: Field) {
  var form = farmhouse()
  before = second.text_in(form)
  first.write(edit form, "changed")
  expect first == second or second.text_in(form) == before
}

test "a fitting that had no count can be given one" {
  expect number_from(:fittings(0, :check_valve), "2") == 2.0
}

test "a row that has gone is left alone" {
  var form = farmhouse()
  Field.point_flow(40).write(edit form, "3")
  expect form == farmhouse()
}
