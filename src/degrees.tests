table Relatives              | first: Size | second: Size | roman: Int | germanic: Int | line: Line {
  parent_and_child           | 0           | 1            | 1          | 1             | :direct
  grandchild_and_grandparent | 2           | 0            | 2          | 2             | :direct
  siblings                   | 1           | 1            | 2          | 1             | :collateral
  uncle_and_niece            | 1           | 2            | 3          | 2             | :collateral
  first_cousins              | 2           | 2            | 4          | 2             | :collateral
  first_cousins_once_removed | 3           | 2            | 5          | 3             | :collateral
  second_cousins             | 3           | 3            | 6          | 3             | :collateral
}

test "the textbook degrees" {
  relatives = each(Relatives.all)
  distance = Distance(relatives.first, relatives.second)
  expect distance.degree(:roman) == relatives.roman
  expect distance.degree(:germanic) == relatives.germanic
  expect distance.line() == relatives.line
}
