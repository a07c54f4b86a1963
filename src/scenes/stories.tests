// The owner's cases, each of which follows a form or two through several rules.
import server/scenarios { start }
import ./helpers { first, page, parul, rina, second, send, third, with_server }

with scenarios

test "a correction that overtakes its filing is made once it's sent again" {
  with_server(() => {
    corrected = "2027-01-03 dhaka m1 f1 1"
    correction = "CORRECT savar 1 1 {corrected}"
    expect send("savar", correction) == "ERR no_such_form"
    expect send("savar", "REGISTER savar 1 {rina}") == "ISSUED savar 1 1 {first}"
    expect send("savar", correction) == "ISSUED savar 1 2 {first}"
    start([])
    expect send("savar", correction) == "ISSUED savar 1 2 {first}"
    expect send("savar", "CHANGES savar") == page("END", ["2 ISSUED savar 1 2 {first} {corrected}"])
  })
}

test "a merge is answered again with any revision of the original, but only for its registrar" {
  with_server(() => {
    merge = "DECIDE teknaf 1 1 SAME {first}"
    expect send("savar", "REGISTER savar 1 {rina}") == "ISSUED savar 1 1 {first}"
    expect send("teknaf", "REGISTER teknaf 1 {rina}") == "HELD teknaf 1 1"
    expect send("nasrin", merge) == "DUPLICATE teknaf 1 2 {first}"
    expect send("nasrin", "{merge} 7") == "DUPLICATE teknaf 1 2 {first}"
    expect send("habib", merge) == "ERR stale"
    expect send("teknaf", "CHANGES teknaf AFTER 2") == "LIST 0 END"
  })
}

test "swapping the parents keeps the number, and changing the order holds the form" {
  with_server(() => {
    expect send("savar", "REGISTER savar 1 {rina}") == "ISSUED savar 1 1 {first}"
    expect send("savar", "CORRECT savar 1 1 2027-01-03 savar f1 m1 1") == "ISSUED savar 1 2 {first}"
    expect send("savar", "CORRECT savar 1 2 2027-01-03 savar m1 f1 2") == "HELD savar 1 3"
    expect send("savar", "CORRECT savar 1 3 {rina}") == "HELD savar 1 4"
    expect send("nasrin", "MATCHES savar 1") == "LIST 0 END"
    expect send("nasrin", "DECIDE savar 1 4 NEW") == "ISSUED savar 1 5 {first}"
  })
}

test "a foundling's parents can be added, but moving the birth then takes a registrar" {
  with_server(() => {
    expect send("savar", "REGISTER savar 1 2027-01-03 savar - - 1") == "ISSUED savar 1 1 {first}"
    expect send("savar", "CORRECT savar 1 1 {rina}") == "ISSUED savar 1 2 {first}"
    expect send("savar", "CORRECT savar 1 2 2027-01-03 dhaka m1 f1 1") == "HELD savar 1 3"
    expect send("nasrin", "DECIDE savar 1 3 NEW") == "ISSUED savar 1 4 {first}"
    expect send("savar", "CORRECT savar 1 4 {rina}") == "ISSUED savar 1 5 {first}"
  })
}

test "a child who's filed again while the first form is miscorrected ends with the second number" {
  with_server(() => {
    expect send("savar", "REGISTER savar 1 {rina}") == "ISSUED savar 1 1 {first}"
    expect send("savar", "CORRECT savar 1 1 {parul}") == "HELD savar 1 2"
    expect send("teknaf", "REGISTER teknaf 1 {rina}") == "ISSUED teknaf 1 1 {second}"
    expect send("savar", "CORRECT savar 1 2 {rina}") == "HELD savar 1 3"
    expect send("nasrin", "DECIDE savar 1 3 NEW") == "ERR already_issued"
    expect send("nasrin", "DECIDE savar 1 3 SAME {second}") == "DUPLICATE savar 1 4 {second}"
    expect send("savar", "FIND {first}") == "DUPLICATE savar 1 4 {second} {rina}"
  })
}

test "a shared number can be withdrawn once its duplicate has been decided again" {
  with_server(() => {
    expect send("savar", "REGISTER savar 1 {rina}") == "ISSUED savar 1 1 {first}"
    expect send("teknaf", "REGISTER teknaf 1 {rina}") == "HELD teknaf 1 1"
    expect send("nasrin", "DECIDE teknaf 1 1 SAME {first}") == "DUPLICATE teknaf 1 2 {first}"
    expect send("savar", "CORRECT savar 1 1 2027-01-02 savar m1 f1 1") == "HELD savar 1 2"
    expect send("teknaf", "SHOW teknaf 1") == "DUPLICATE teknaf 1 2 {first} {rina}"
    expect send("nasrin", "DECIDE savar 1 2 REJECT") == "ERR has_duplicates"
    expect send("nasrin", "DECIDE teknaf 1 2 REJECT") == "REJECTED teknaf 1 3"
    expect send("nasrin", "DECIDE savar 1 2 REJECT") == "REJECTED savar 1 3"
    expect send("nasrin", "QUEUE") == "LIST 0 END"
  })
}

test "the 180 days count a leap day" {
  with_server(() => {
    expect send("savar", "REGISTER savar 1 2024-01-01 savar m1 f1 1") == "ISSUED savar 1 1 {first}"
    expect send("teknaf", "REGISTER teknaf 1 2024-06-29 teknaf m1 - 1") == "HELD teknaf 1 1"
    expect send("teknaf", "REGISTER teknaf 2 2024-06-30 dhaka - f1 1")
      == "ISSUED teknaf 2 1 {second}"
    expect send("savar", "REGISTER savar 2 2024-02-29 savar m2 f2 1") == "ISSUED savar 2 1 {third}"
  })
}
