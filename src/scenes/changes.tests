// CHANGES, by which an office catches up.
import server/scenarios { power_loss, start }
import ./helpers {
  child, fifth, first, fourth, page, rina, rina_amended, rina_by_father, second, send, seventh,
  sixth, third, with_held_form, with_server,
}

with scenarios

test "CHANGES lists a new form once, however often it's sent" {
  with_server(() => {
    expect send("savar", "CHANGES savar") == "LIST 0 END"
    expect send("savar", "REGISTER savar 9 {rina}") == "ISSUED savar 9 1 {first}"
    for _ in 0..2 {
      expect send("teknaf", "REGISTER teknaf 1 {rina}") == "HELD teknaf 1 1"
    }

    expect send("teknaf", "CHANGES teknaf") == page("END", ["1 HELD teknaf 1 1 {rina}"])
  })
}

test "a change adds only to the count of its own form's office" {
  with_held_form(() => {
    expect send("nasrin", "DECIDE teknaf 5 1 SAME {first}") == "DUPLICATE teknaf 5 2 {first}"
    expect send("teknaf", "CHANGES teknaf AFTER 1")
      == page("END", ["2 DUPLICATE teknaf 5 2 {first} {rina_by_father}"])
    expect send("savar", "CHANGES savar AFTER 1") == "LIST 0 END"

    // Teknaf's form is merged with the one that changes here.
    expect send("savar", "CORRECT savar 17 1 {rina_amended}") == "HELD savar 17 2"
    expect send("habib", "DECIDE savar 17 2 NEW") == "ISSUED savar 17 3 {first}"
    expect send("teknaf", "CHANGES teknaf AFTER 2") == "LIST 0 END"
    expect send("nasrin", "CHANGES dhaka") == "LIST 0 END"
  })
}

test "a form that changes between pages comes again at the end, even after a power cut" {
  with_server(() => {
    expect send("savar", "REGISTER savar 9 {rina}") == "ISSUED savar 9 1 {first}"
    for form in 2..=7 { _ = send("savar", "REGISTER savar {form} {child(form)}") }

    expect send("savar", "CHANGES savar") == page("MORE", [
      "1 ISSUED savar 9 1 {first} {rina}",
      "2 ISSUED savar 2 1 {second} {child(2)}",
      "3 ISSUED savar 3 1 {third} {child(3)}",
      "4 ISSUED savar 4 1 {fourth} {child(4)}",
      "5 ISSUED savar 5 1 {fifth} {child(5)}",
    ])
    expect send("nasrin", "DECIDE savar 2 1 REJECT") == "REJECTED savar 2 2"
    power_loss()
    start([])
    expect send("savar", "CHANGES savar AFTER 5") == page("END", [
      "6 ISSUED savar 6 1 {sixth} {child(6)}",
      "7 ISSUED savar 7 1 {seventh} {child(7)}",
      "8 REJECTED savar 2 2 {child(2)}",
    ])
  })
}

test "a form is listed once, at its latest change, and retransmissions and refusals don't count" {
  with_server(() => {
    expect send("savar", "REGISTER savar 9 {rina}") == "ISSUED savar 9 1 {first}"
    power_loss()
    start([])
    expect send("savar", "CORRECT savar 9 1 2027-01-02 Savar M1 f1 1") == "ISSUED savar 9 2 {first}"
    expect send("habib", "DECIDE savar 9 2 NEW") == "ISSUED savar 9 3 {first}"
    expect send("savar", "REGISTER savar 9 {rina}") == "ISSUED savar 9 3 {first}"
    expect send("savar", "CORRECT savar 9 1 {rina}") == "ERR stale"
    expect send(each("savar", "nasrin"), "CHANGES savar AFTER 1")
      == page("END", ["3 ISSUED savar 9 3 {first} 2027-01-02 savar m1 f1 1"])
  })
}

test "CHANGES reports a malformed part, then a denial, then a mark that's out of step" {
  with_held_form(() => {
    expect send("teknaf", "CHANGES savar AFTER -1") == "ERR bad_mark"
    expect send("savar", "CHANGES savar AFTER -1") == "ERR bad_mark"
    expect send("savar", "CHANGES savar 3") == "ERR bad_request"
    expect send("savar", "CHANGES savar AFTER 1") == "LIST 0 END"
    for mark in ["2", "9".repeat(30)] {
      expect send("teknaf", "CHANGES savar AFTER {mark}") == "ERR denied"
      expect send("savar", "CHANGES savar AFTER {mark}") == "ERR no_such_mark"
    }
  })
}
