import ../helpers/samples { heron, tries }

test "the frontier skips failures, and whatever is matched for no more cost" {
  configs = tries(heron, [90, 85], milliseconds: 30)
    + tries(heron, [0], milliseconds: 5)
    + tries(heron, [70, 80], milliseconds: 10)
    + tries(heron, [80], milliseconds: 20)
  expect frontier(configs)
    == [Bargain { cost: 10, score: 800_000 }, Bargain { cost: 30, score: 900_000 }]
}
