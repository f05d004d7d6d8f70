test "capitals and extra spaces don't make another pupil" {
  expect Name.of(each("Qnarik 2", "qnarik  2", "  QNARIK 2 "))?.key() == "qnarik 2"
  expect Name.of(" Anna-Maria   K ")?.spelling == "Anna-Maria K"
}

test "a name may have 20 characters, not counting extra spaces" {
  expect Name.of(each("A", "a".repeat(20), " {"a".repeat(18)}   b ")) is not none
}

test "any other name is refused" {
  expect Name.of(each("", "  ", "../Ani", "Անի", "7", "-Ani", "Ani.", "A_b", "Ani\t", "Zoé"))
    is none
  expect Name.of("a".repeat(21)) is none
}
