// FIND, which leads from a number to its form.
import server/scenarios { power_loss, start }
import ./helpers {
  first, mistyped, page, rina, rinas_twin, second, send, third, with_held_form, with_rejected_form,
  with_server,
}

with scenarios

test "FIND gives the form that was issued a number, and says so if none was" {
  with_server(() => {
    expect send("nasrin", "FIND {first}") == "ERR no_such_number"
    expect send("savar", "REGISTER savar 9 {rina}") == "ISSUED savar 9 1 {first}"
    expect send("savar", "REGISTER savar 10 {rinas_twin}") == "ISSUED savar 10 1 {second}"
    expect send("savar", "FIND {first}") == "ISSUED savar 9 1 {first} {rina}"
    expect send("savar", "FIND {second}") == "ISSUED savar 10 1 {second} {rinas_twin}"
    expect send("nasrin", "FIND {third}") == "ERR no_such_number"
  })
}

test "FIND isn't changed by a second report, whether that's held or merged" {
  with_held_form(() => {
    expect send("nasrin", "FIND {second}") == "ERR no_such_number"
    expect send("nasrin", "DECIDE teknaf 5 1 SAME {first}") == "DUPLICATE teknaf 5 2 {first}"
    expect send("nasrin", "FIND {first}") == "ISSUED savar 17 1 {first} {rina}"
  })
}

test "FIND gives the number that replaced a merged form's own" {
  with_server(() => {
    misdated = "2026-01-03 savar m1 f1 2"
    expect send("savar", "REGISTER savar 10 {rinas_twin}") == "ISSUED savar 10 1 {first}"
    expect send("savar", "REGISTER savar 11 {misdated}") == "ISSUED savar 11 1 {second}"
    expect send("nasrin", "DECIDE savar 11 1 SAME {first}") == "DUPLICATE savar 11 2 {first}"
    expect send("savar", "FIND {second}") == "DUPLICATE savar 11 2 {first} {misdated}"
    expect send("savar", "FIND {first}") == "ISSUED savar 10 1 {first} {rinas_twin}"
  })
}

test "FIND follows a form that's held and then issued again, even after a power cut" {
  with_held_form(() => {
    corrected = "2027-01-02 savar m1 f1 1"
    expect send("nasrin", "DECIDE teknaf 5 1 SAME {first}") == "DUPLICATE teknaf 5 2 {first}"
    expect send("savar", "CORRECT savar 17 1 {corrected}") == "HELD savar 17 2"
    expect send("savar", "FIND {first}") == "HELD savar 17 2 {corrected}"
    expect send("nasrin", "DECIDE savar 17 2 NEW") == "ISSUED savar 17 3 {first}"
    power_loss()
    start([])
    expect send("habib", "FIND {first}") == "ISSUED savar 17 3 {first} {corrected}"
  })
}

test "FIND gives a rejected form, and doesn't add to its office's count" {
  with_rejected_form(() => {
    expect send("savar", "FIND {first}") == "REJECTED savar 1 2 {rina}"
    expect send("savar", "CHANGES savar") == page("END", ["2 REJECTED savar 1 2 {rina}"])
    expect send("savar", "CHANGES savar AFTER 3") == "ERR no_such_mark"
  })
}

test "FIND takes one whole number with the right check digit" {
  with_held_form(() => {
    expect send("savar", "FIND {mistyped}") == "ERR bad_number"
    expect send("savar", "FIND {first.first_bytes(10)}") == "ERR bad_number"
    expect send("savar", "FIND") == "ERR bad_request"
    expect send("savar", "FIND {first} 1") == "ERR bad_request"
  })
}

test "an office can't find another's form, even one that its own is merged with" {
  with_held_form(() => {
    expect send("teknaf", "FIND {first}") == "ERR denied"
    expect send("nasrin", "DECIDE teknaf 5 1 SAME {first}") == "DUPLICATE teknaf 5 2 {first}"
    expect send("teknaf", "FIND {first}") == "ERR denied"
    expect send("teknaf", "FIND {second}") == "ERR no_such_number"
    expect send("stranger", "FIND {each(first, second)}") == "ERR denied"
  })
}
