test "items are sorted into their sections, and keep their order within each" {
  var items: List<Item> = [
    :old_reader("failed: oops"),
    :sharp_corner("W1 from point 1", 2),
    :flawed_outline("P1 from point 4", :never_closed),
    :deleted_start("P1 from point 4", 5),
    :no_start("P1 from point 4"),
    :unknown_code(7, "Q1"),
    :zero_distance(9),
    :zero_distance(8),
    :no_end_record,
    :deleted_peg(20, 3),
    :doubtful_pole(21, 6),
  ]
  found = copy items
  put_in_order(edit items)
  expect items.map(item => found.find(item)) == [9, 10, 8, 6, 7, 5, 4, 3, 1, 2, 0]
}
