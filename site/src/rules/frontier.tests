import ./samples { heron, tries }

test "the frontier skips failures, and whatever is matched for no more cost" {
  configs = tries(heron, [90, 85], seconds: 30)
    + tries(heron, [0], seconds: 5)
    + tries(heron, [70, 80], seconds: 10)
    + tries(heron, [80], seconds: 20)
  expect frontier(configs)
    == [Bargain { cost: 10, score: 800_000 }, Bargain { cost: 30, score: 900_000 }]
}
