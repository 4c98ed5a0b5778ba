test "numbers go by size, equal ones are one value, and an empty cell comes first" {
  expect ladder_of(["10", "1e-3", "9", "", "0.001", "-2", "0.1%", "-10", "0"]) == Ladder {
    values: [Value.not_set].list()
      + ["-10", "-2", "0", "1e-3", "9", "10"].map(it => Value.number(it)),
    levels: [6, 4, 5, 0, 4, 2, 4, 1, 3],
  }
}

test "names come after the numbers, are matched exactly and go by the alphabet" {
  ladder = ladder_of(["9", "SGD", "adam", "10", "", "Élan", "1e1", "Adam", "not set", "9"])
  names = ["Adam", "adam", "Élan", "not set", "SGD"].map(it => Value.name(it))
  expect ladder.values == [Value.not_set, :number("9"), :number("10")].list() + names
}

expect ladder_of(["", ""]) == Ladder { values: [:not_set], levels: [0, 0] }

// The ways to write each value, from the first value to the last.
const spellings: List<List<Text>> = [
  [""], ["-10", "-1e1"], ["-2"], ["0", "-0%", "0.00"], ["0.001", "1e-3", "0.1%"], ["2", "+2.0"],
  ["16"], ["100", "1E2"], ["-"], ["1e"], ["2x"], ["auto"], ["NA"], ["None"], ["none"],
]

type Pick = Int where 0 <= it < 15

test "two cells compare alike whatever else is in their column" (picks: List<(Pick, u8)>) {
  ladder = ladder_of(picks.map(((value, way)) => spellings[value][way % spellings[value].size]))
  for i, (one, _) in picks {
    for j, (other, _) in picks {
      expect (ladder.levels[i] < ladder.levels[j]) == (one < other)
    }
  }
}
