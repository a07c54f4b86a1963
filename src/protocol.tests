fn read(line: Str) -> Request { parse(line.words().list()) }

test "a malformed request says which part is wrong" {
  expect read("REGISTER savar 1 2027-01-03 savar m1 f1") fails :bad_request
  expect read("REGISTER savar 1 2027-01-03 savar m1 f1 1 1") fails :bad_request
  expect read("REGISTER sa/var 1 2027-01-03 savar m1 f1 1") fails :bad_office
  expect read("REGISTER savar -1 2027-01-03 savar m1 f1 1") fails :bad_form
  expect read("REGISTER savar {"9".repeat(19)} 2027-01-03 savar m1 f1 1") fails :bad_form
  expect read("REGISTER savar 1 2027-02-29 savar m1 f1 1") fails :bad_date
  expect read("REGISTER savar 1 2027-01-03 {"s".repeat(33)} m1 f1 1") fails :bad_place
  expect read("REGISTER savar 1 2027-01-03 savar m-1 f1 1") fails :bad_parent
  expect read("REGISTER savar 1 2027-01-03 savar m1 M1 1") fails :bad_parent
  expect read("REGISTER savar 1 2027-01-03 savar m1 f1 {each(0, 100)}") fails :bad_order
  expect read("HISTORY {each("savar", "savar 1 1", "savar 1 AFTER")}") fails :bad_request
  expect read("HISTORY savar x AFTER x") fails :bad_form
  expect read("HISTORY savar 1 AFTER -1") fails :bad_revision
  expect read("DECIDE savar 1 x NEW") fails :bad_revision
  expect read("DECIDE savar 1 1 SAME 10000000016 x") fails :bad_revision
  expect read("DECIDE savar 1 1 SAME 10000000016 1 1") fails :bad_request
  expect read("DECIDE savar 1 1 {each("", "SAME", "NEW 1", "MERGE")}") fails :bad_request
}

test "FIND reads a number as DECIDE does, and takes nothing else" {
  expect read("FIND 10000000016") == :find(number.first_serial)
  expect read("FIND {each("", "10000000016 1", "x 1")}") fails :bad_request

  wrong = each("10000000061", "1000000001", "010000000016", "+1000000016", "00000000000", "x")
  expect read("{each("FIND", "DECIDE savar 1 1 SAME")} {wrong}") fails :bad_number
}

test "a mark is any whole number, and is 0 if it's left out" {
  expect read("CHANGES Savar") == :changes("savar", 0)
  expect read("CHANGES savar AFTER {"0".repeat(30)}7") == :changes("savar", 7)
  expect read(
    "CHANGES savar AFTER {each("-1", "+1", "1.0", "x", "{"9".repeat(30)}x")}"
  ) fails :bad_mark
  expect read("CHANGES sa/var AFTER x") fails :bad_office
  expect read("CHANGES {each("", "savar 3", "savar AFTER", "savar AFTER 1 2")}") fails :bad_request
}

test "a dash stands for a parent who isn't known" {
  expect read("REGISTER savar 1 2027-01-03 savar - - 1")
    is :register(_, Birth { mother: none, father: none, .. })
}

test "the longest page fits in a datagram" {
  long = "x".repeat(32)
  :register(id, birth) = read(
    "REGISTER {long} {Int.max_value()} 2027-01-03 {long} {long} {"y".repeat(32)} 99"
  ) else panic("it's a valid form")
  form = Form {
    birth,
    standing: :duplicate(number.max_serial),
    serial: none,
    revision: Int.max_value(),
    mark: Int.max_value(),
  }

  rows = List.filled(page_size + 1, (id, form))
  entry = Entry { action: :register(birth), day: birth.date, standing: form.standing }
  history = describe_history(id, form, List.filled(page_size + 1, (form.revision, entry)))
  for page in [describe_forms(rows), describe_changes(rows), history] {
    expect "{long} {page}\n".size <= max_datagram_size
  }
}

test "no datagram makes the reader panic" (datagram: List<u8>, words: List<Text>) {
  _ = open(datagram)
  verb =
    each("REGISTER", "CORRECT", "DECIDE", "SHOW", "FIND", "QUEUE", "MATCHES", "CHANGES", "HISTORY")
  _ = read(
    "{verb} {each("", "savar 1", "savar 1 1", "savar AFTER", "savar 1 AFTER")} {words.join(" ")}"
  ) catch _ {}
}
