// A registration number is a ten-digit serial followed by a check digit.

pub const max_serial = 9_999_999_999

// The first has ten digits too, so that a spreadsheet has no leading zeros to drop.
pub const first_serial = 1_000_000_001

pub type Serial = Int where first_serial <= it <= max_serial
type Digit = Int where 0 <= it <= 9

// The table of Damm's algorithm, which catches every wrong digit and every swap of two neighbors.
const damm: [[Digit; 10]; 10] = [
  [0, 3, 1, 7, 5, 9, 8, 6, 4, 2],
  [7, 0, 9, 2, 1, 5, 4, 8, 6, 3],
  [4, 2, 0, 6, 8, 7, 1, 3, 5, 9],
  [1, 7, 5, 0, 9, 8, 3, 4, 2, 6],
  [6, 1, 2, 3, 0, 4, 5, 9, 7, 8],
  [3, 6, 7, 4, 2, 0, 9, 5, 8, 1],
  [5, 8, 6, 9, 7, 2, 0, 1, 3, 4],
  [8, 9, 4, 5, 3, 6, 2, 0, 1, 7],
  [9, 4, 3, 8, 6, 1, 7, 2, 0, 5],
  [2, 5, 8, 1, 4, 3, 6, 7, 9, 0],
]

// This is 0 for digits that end with their own check digit.
fn check_digit(digits: [u8]) -> Digit {
  require digits.all(c => c.is_digit())

  claim result == damm_of(digits)

  var check: Digit = 0
  for c in digits { check = damm[check][c - '0'] }

  check
}

// Whether this is the serial's ten digits, and then their check digit.
pub spec fn spells(text: [u8], serial: Serial) -> Bool {
  text.size == 11
    and text.all(c => c.is_digit())
    and text[..10].parse_digits(10) == serial
    and damm_of(text) == 0
}

pub fn format(serial: Serial) -> Text {
  claim spells(result.bytes, serial)

  digits = "{serial}"
  proof number_reads_back(serial, 0)
  prove digits.size == 10
  "{digits}{check_digit(digits.bytes)}"
}

pub fn parse(text: [u8]) -> Serial? {
  claim if result is not none { text.all(c => c.is_digit()) and damm_of(text) == 0 }
  claim every serial: Serial { (result == serial) == spells(text, serial) }

  if text.size != 11 or not text.all(c => c.is_digit()) or check_digit(text) != 0 { return none }
  Serial.of(try text[..10].parse_digits(10))
}

// A registrar can name any number that an office has been told.
pub proof fn number_is_read_back(serial: Serial) { claim parse(format(serial).bytes) == serial }

// ## What the check digit catches

// Of two texts of eleven digits that differ in one place, at most one is a number.
pub proof fn wrong_digit_is_caught(head: [u8], a: u8, b: u8, tail: [u8]) {
  require a.is_digit() and b.is_digit() and a != b and head.size + tail.size == 10

  claim parse(head + [a] + tail) is none or parse(head + [b] + tail) is none

  table_is_sound(damm_of(head), a - '0', b - '0')
  stay_apart(head + [a], head + [b], tail)
}

// The same for two that differ by a swap of neighbors.
pub proof fn swap_is_caught(head: [u8], a: u8, b: u8, tail: [u8]) {
  require a.is_digit() and b.is_digit() and a != b and head.size + tail.size == 9

  claim parse(head + [a] + [b] + tail) is none or parse(head + [b] + [a] + tail) is none

  table_is_sound(damm_of(head), a - '0', b - '0')
  stay_apart(head + [a] + [b], head + [b] + [a], tail)
}

// What `check_digit` works out. It skips any byte that isn't a digit.
spec fn damm_of(text: [u8]) -> Int {
  claim 0 <= result <= 9

  last = text.last() else return 0
  so_far = damm_of(text[..text.size - 1])
  if last.is_digit() { damm[so_far][last - '0'] } else { so_far }
}

proof fn table_is_sound(c: Int, a: Int, b: Int) {
  require 0 <= c <= 9 and 0 <= a <= 9 and 0 <= b <= 9 and a != b

  claim damm[c][a] != damm[c][b]
  claim damm[a][c] != damm[b][c]
  claim damm[damm[c][a]][b] != damm[damm[c][b]][a]
}

proof fn stay_apart(a: [u8], b: [u8], tail: [u8]) {
  require damm_of(a) != damm_of(b)

  claim damm_of(a + tail) != damm_of(b + tail)

  if tail.last() is some(last) {
    spec rest = tail[..tail.size - 1]
    stay_apart(a, b, rest)
    if last.is_digit() {
      table_is_sound(last - '0', damm_of(a + rest), damm_of(b + rest))
    }
  }
}
