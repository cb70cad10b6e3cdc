test "reads one seed or more, each as --seed would" {
  expect SeedList.read("40")?.seeds == [40]
  expect SeedList.read("40,-17,+5,007,-0")?.seeds == [40, -17, 5, 7, 0]
  expect SeedList.read("-9223372036854775808,9223372036854775807")?.seeds
    == [Int.min_value(), Int.max_value()]
}

test "refuses an empty item, or one that isn't a seed, wherever it stands" {
  item = each("", " 5", "5 ", "x", "-", "1-5", "1.0", "1e2", "1_0", "0x10", "9223372036854775808")
  expect SeedList.read(each("", "40,") + item + each("", ",17")) is none
}

test "reads back the list that it prints" (first: Int, rest: List<Int>) {
  list = SeedList { seeds: [first] + rest }
  expect SeedList.read("{list}") == list
}

test "merging gives each seed once, with the lowest first" {
  expect merge([]).is_empty()
  expect merge([SeedList { seeds: [40, -3, 40] }, SeedList { seeds: [17, -3] }]) == [-3, 17, 40]
}
