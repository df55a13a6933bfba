test "each time takes its least value, once that's rounded to a millisecond" {
  expect start("-0.0004") == 0 and duration("0.0006") == 0.001
  expect gap(" 0,001 ") == 0.001 and bin_length("0.9996") == 1
}

test "a time that's too short or too long is refused, with what to type" {
  text = each("-0.001", "1000000000001")
  expect start(text) fails Refusal { reason: "Type a number of seconds, 0 or more, or nothing." }
  expect gap(text) fails Refusal { reason: "Type a number of seconds, 0.001 or more." }
  expect duration(text) fails Refusal {
    reason: "Type a number of seconds, 0.001 or more, or nothing.",
  }

  expect bin_length(text) fails Refusal {
    reason: "Type a number of seconds, 1 or more, or nothing.",
  }
}
