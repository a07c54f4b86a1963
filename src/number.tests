expect check_digit("572") == 4  // The usual example of Damm's algorithm.

test "a number reads back" (serial: Serial) {
  expect format(serial).size == 11
  expect parse(format(serial)) == serial
}

test "a wrong, missing, extra or swapped digit is caught" (serial: Serial) {
  number = format(serial).into_bytes()
  for at in 0..number.size {
    expect parse(concat([number[..at], number[at + 1..]])) is none
    for digit in "0123456789".bytes {
      var wrong = copy number, longer = copy number
      wrong[at] = digit
      longer.insert(at, digit)
      expect wrong == number or parse(wrong) is none
      expect parse(longer) is none
    }

    if at == 0 { continue }
    var swapped = copy number
    swapped.swap(at - 1, at)
    expect swapped == number or parse(swapped) is none
  }
}

expect parse("00000000000") is none
expect parse("+1000000001") is none
