// A registration number is a ten-digit serial followed by a check digit.

pub const max_serial = 9_999_999_999

// The first has ten digits too, so that a spreadsheet has no leading zeros to drop.
pub const first_serial = 1_000_000_001

pub type Serial = Int where first_serial <= it <= max_serial
type Digit = Int where 0 <= it <= 9

// The table of Damm's algorithm, which catches every wrong digit and every swap of two neighbors.
const damm: [[Digit; 10]; 10] = [
  [0, 3, 1, 7, 5, 9, 8, 6, 4, 2],
  [7, 0, 9, 2, 1, 5, 4, 8, 6, 3],
  [4, 2, 0, 6, 8, 7, 1, 3, 5, 9],
  [1, 7, 5, 0, 9, 8, 3, 4, 2, 6],
  [6, 1, 2, 3, 0, 4, 5, 9, 7, 8],
  [3, 6, 7, 4, 2, 0, 9, 5, 8, 1],
  [5, 8, 6, 9, 7, 2, 0, 1, 3, 4],
  [8, 9, 4, 5, 3, 6, 2, 0, 1, 7],
  [9, 4, 3, 8, 6, 1, 7, 2, 0, 5],
  [2, 5, 8, 1, 4, 3, 6, 7, 9, 0],
]

// This is 0 for digits that end with their own check digit.
fn check_digit(digits: [u8]) -> Digit {
  require digits.all(c => c.is_digit())

  var check: Digit = 0
  for c in digits { check = damm[check][c - '0'] }

  check
}

pub fn format(serial: Serial) -> Text {
  digits = "{serial}"
  "{digits}{check_digit(digits.bytes)}"
}

pub fn parse(text: [u8]) -> Serial? {
  if text.size != 11 or not text.all(c => c.is_digit()) or check_digit(text) != 0 { return none }
  Serial.of(try text[..10].parse_digits(10))
}
