import ./learn { Bundle }

const names: List<Text> = ["egg", "ham", "tea"]

const learned = Learned {
  bundles: [
    Bundle { members: [0, 1], usage: 30, worth: 40 },
    Bundle { members: [0, 1, 2], usage: 1200, worth: 5000 },
    Bundle { members: [1, 2], usage: 25, worth: 40 },
  ],
  alone: [0, 0, 0],
  saved_bits: 6000,
}

test "the bundles that saved the most come first" {
  expect savings(names, learned, 2).lines() == [
    "3 bundles saved 6,000 bits.",
    "",
    "bits saved  baskets  bundle",
    "     5,000    1,200  egg, ham, tea",
    "        40       30  egg, ham",
  ]
}

test "the list can be left out, and stops when the bundles do" {
  expect savings(names, learned, 0) == "3 bundles saved 6,000 bits.\n"
  expect savings(names, learned, 99).lines().size == 6
}

test "a name is quoted only if it holds a comma" {
  odd: List<Text> = [`12" pizza`, `9" pie, apple`, "cola 6*330ml"]
  expect savings(odd, learned, 1).lines()[3]
    == `     5,000    1,200  12" pizza, "9"" pie, apple", cola 6*330ml`
}

test "skipped columns are listed in order" {
  expect skipped([]) == ""
  expect skipped(["time"]) == "Skipped 1 column: time.\n"
  expect skipped(["time", "net, £", ""]) == `Skipped 3 columns: time, "net, £", "".` + "\n"
}
