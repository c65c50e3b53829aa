test "numbers are read in the ways that people write them" {
  expect read("0.42") == 420 and read("0,42") == 420 and read(".42") == 420
  expect read("12") == 12_000 and read("12.") == 12_000 and read("+12") == 12_000
  expect read("-0.07") == -70 and read("−0.07") == -70 and read("–.07") == -70
}

test "a fourth decimal is rounded" {
  expect read("0.1234") == 123 and read("0.1235") == 124 and read("-0.1235") == -124
  expect read("0.29999999999999999999999") == 300
}

test "anything else isn't a number" {
  expect read(each("", ".", "-", "--1", "-+1", "O.4", "0.4O", "1.2.3", "1e3", "0.4m", "1 2"))
    is none
}

test "a number has to be under ten thousand" {
  expect read("9999.999") == 9_999_999
  expect read(each("10000", "-10000", "9999.9995", "99999999999999999999999")) is none
}

test "numbers print with their sign and their zeros" {
  expect show(400) == "0.40" and show(58) == "0.058" and show(-70) == "−0.07"
  expect fixed(-4, 3) == "−0.004" and fixed(0, 2) == "0.00" and percent(1000) == "100.0%"
  expect fixed(168, 0) == "168" and fixed(-12, 0) == "−12" and fixed(0, 0) == "0"
}

test "what's printed reads back" (number: Milli) { expect read(show(number)) == number }
