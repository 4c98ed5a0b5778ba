import ../helpers/samples { heron, nimbus, tries }

test "a try that failed, or that equals the score by guessing, didn't finish under it" {
  configs = tries(heron, [0, 40, 50]) + tries(nimbus, [49, 90])
  expect [0, 400_000, 500_000, 1_000_000].map(
    guess => Contest(configs, :tries, guess).under_guess()
  ) == [0, 0, 2, 4]
}
