test "a sheet's name is a level and a number that --seed accepts" {
  expect SheetName.parse("HaRd-007") == some(SheetName { level: :hard, seed: 7 })
  expect SheetName.parse("easy-9223372036854775807")
    == some(SheetName { level: :easy, seed: Int.max_value() })
  expect SheetName.parse(
    each("", "7", "easy", "easy-", "easy--7", "easy-7-1", "easy- 7", "silly-7")
  ) is none
  expect SheetName.parse("easy-9223372036854775808") is none
}

type Seed = Int where it >= 0

test "any name that's printed reads back the same" (level: Difficulty, seed: Seed) {
  name = SheetName { level, seed }
  expect SheetName.parse("{name}") == some(name)
}
