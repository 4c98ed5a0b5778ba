import ../helpers/samples { heron, nimbus, tries }

test "a standing counts failed tries and their cost" {
  found = standing(heron, tries(nimbus, [99]) + tries(heron, [0, 85, 0, 80], milliseconds: 10))
  expect (found.tries, found.failed, found.cost, found.best?.number) == (4, 2, 40, some(2))
}
