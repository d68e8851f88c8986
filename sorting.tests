test "sorted agrees with a list's own sort" (numbers: List<Int>) {
  expect sorted(numbers, (a, b) => a < b) == numbers.sorted()
}
