fn born(day: Int, place: Code, mother: Parent?, father: Parent?, order: BirthOrder = 1) -> Birth {
  Birth { date: time.Date.from_day_number(time.DayNumber(day)), place, mother, father, order }
}

const rina = born(0, "savar", "m1", "f1")

test "a parent in common is suspicious for 180 days, wherever the birth was" {
  expect resembles(rina, born(each(-180, 0, 180), "teknaf", "m1", "f1"))
  expect not resembles(rina, born(each(-181, 181), "savar", "m1", "f1"))
}

test "one parent is enough, even in the other's place" {
  expect resembles(rina, born(1, "teknaf", "m1", "f2"))
  expect resembles(rina, born(1, "teknaf", none, "f1"))
  expect resembles(rina, born(1, "teknaf", "f1", "m1"))
}

test "twins and neighbors aren't suspected" {
  expect not resembles(rina, born(0, "savar", "m1", "f1", order: 2))
  expect not resembles(rina, born(0, "savar", "m2", "f2"))
  expect not resembles(rina, born(0, "savar", "m2", none))
}

test "with no parent to compare, the date and the place decide" {
  expect resembles(born(0, "savar", "m1", none), born(0, "savar", none, "f1"))
  expect resembles(rina, born(0, "savar", none, none))
  expect not resembles(rina, born(1, "savar", none, none))
  expect not resembles(born(0, "savar", none, none), born(0, "teknaf", none, none))
}
