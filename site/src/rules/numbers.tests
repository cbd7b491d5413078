test "a comma can group thousands, but isn't taken for a decimal mark" {
  expect [" 25 ", "1,000", "0,25", "2.5", ""].map(text => whole_number(text))
    == [25, 1000, none, none, none]
}
