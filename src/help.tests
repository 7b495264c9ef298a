test "the rules say that a steady shove lands on a feint" {
  expect rules().contains("A shove that can't be feinted lands on a feint too.")
}

test "the rules don't promise a free lesson" {
  expect rules().contains("2 ferns less, but at least 1")
}
