fn vocabulary() -> Vocabulary { Vocabulary { table: Table { places: Map() } } }

test "a comment gives its value a unit" {
  expect unit_of_comment(each(" percent of it", "%", " 2.9%"), "2.9", vocabulary()) == :ratio
  expect unit_of_comment(" already in cents", "30", vocabulary()) == :minor
  expect unit_of_comment(each(" 2.9% + 30 cents", " 66 cents", ""), "0.66", vocabulary()) == :major
}
