// Depths are whole steps, so even the last bit of these can change an answer.
test "the allowance for coarse depths gives shares of exactly 0.3333 and 0.7 of the noise" {
  expect max_terrace_error == 0.3333 and terrace_reach == 0.7
}
