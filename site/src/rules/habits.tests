fn standing(times: Int, chances: Int) -> Text {
  Habit { label: "", times, chances }.standing().label
}

test "a habit takes fifteen chances, and a slip on two fifths of them" {
  expect standing(each(0, 14), 14) == "Too soon to tell"
  expect standing(6, 15) == "A habit" and standing(40, 100) == "A habit"
  expect standing(5, 15) == "Not a habit" and standing(39, 98) == "Not a habit"
}
