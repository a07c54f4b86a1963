// When a correction is refused, and when it holds its form.
import server/scenarios { start }
import ./helpers {
  first, karim, page, parul, rina, rina_amended, rina_by_father, rinas_twin, second, send, today,
  with_held_form, with_server,
}

with scenarios

test "a correction keeps the number, and late copies of earlier requests don't undo it" {
  with_server(() => {
    correction = "CORRECT savar 17 1 2027-01-02 savar m1 f1 1"
    expect send("savar", "REGISTER savar 17 {rina}") == "ISSUED savar 17 1 {first}"
    expect send(each("teknaf", "nasrin"), correction) == "ERR denied"
    for _ in 0..2 {
      expect send("savar", correction) == "ISSUED savar 17 2 {first}"
    }

    expect send("savar", "CORRECT savar 17 1 {karim}") == "ERR stale"
    expect send("savar", "CORRECT savar 17 2 {rina_amended}") == "ISSUED savar 17 3 {first}"
    expect send("savar", correction) == "ISSUED savar 17 3 {first}"
    expect send("savar", "REGISTER savar 17 {rina}") == "ISSUED savar 17 3 {first}"

    // Later forms are compared with the corrected details.
    expect send("teknaf", "REGISTER teknaf 1 {karim}") == "HELD teknaf 1 1"
    expect send("teknaf", "REGISTER teknaf 2 {rina_by_father}") == "ISSUED teknaf 2 1 {second}"
  })
}

test "a correction that makes a form resemble another holds it, and its number waits for it" {
  with_server(() => {
    expect send("savar", "REGISTER savar 17 {rina}") == "ISSUED savar 17 1 {first}"
    filed = each(rinas_twin, karim)
    expect send("teknaf", "REGISTER teknaf 5 {filed}") == "ISSUED teknaf 5 1 {second}"
    expect send("teknaf", "CORRECT teknaf 5 1 2027-01-03 savar m2 f1 1") == "HELD teknaf 5 2"
    expect send("nasrin", "DECIDE teknaf 5 2 NEW") == "ISSUED teknaf 5 3 {second}"
  })
}

test "an office can't correct its way past a review, or change a form under a registrar's pen" {
  with_held_form(() => {
    expect send("teknaf", "CORRECT teknaf 5 1 {karim}") == "HELD teknaf 5 2"
    expect send("nasrin", "DECIDE teknaf 5 1 SAME {first}") == "ERR stale"
    expect send("nasrin", "DECIDE teknaf 5 2 REJECT") == "REJECTED teknaf 5 3"
    expect send("teknaf", "CORRECT teknaf 5 3 {parul}") == "ERR form_rejected"

    // A late copy of the correction that was accepted is still answered.
    expect send("teknaf", "CORRECT teknaf 5 1 {karim}") == "REJECTED teknaf 5 3"
  })
}

test "a merge that's delayed doesn't join a form to details that the registrar never saw" {
  with_held_form(() => {
    expect send("nasrin", "MATCHES teknaf 5") == page("END", ["ISSUED savar 17 1 {first} {rina}"])
    expect send("savar", "CORRECT savar 17 1 {rina_amended}") == "ISSUED savar 17 2 {first}"
    expect send("nasrin", "DECIDE teknaf 5 1 SAME {first}") == "ERR stale"
    expect send("nasrin", "DECIDE teknaf 5 1 SAME {first} {each(1, 3)}") == "ERR stale"

    // A registrar who has seen the new details may still merge the two, and send that again.
    merge = "DECIDE teknaf 5 1 SAME {first} 2"
    expect send("nasrin", merge) == "DUPLICATE teknaf 5 2 {first}"
    expect send("savar", "CORRECT savar 17 2 {rina}") == "HELD savar 17 3"
    expect send("nasrin", merge) == "DUPLICATE teknaf 5 2 {first}"
  })
}

test "a correction never leaves twins with one number" {
  with_held_form(() => {
    expect send("nasrin", "DECIDE teknaf 5 1 SAME {first}") == "DUPLICATE teknaf 5 2 {first}"
    expect send("savar", "CORRECT savar 17 1 {rinas_twin}") == "ERR has_duplicates"
    expect send("savar", "CORRECT savar 17 1 2027-01-03 dhaka m1 f1 1")
      == "ISSUED savar 17 2 {first}"
    expect send("teknaf", "CORRECT teknaf 5 2 {rinas_twin}") == "HELD teknaf 5 3"
  })
}

test "a correction can't quietly turn a merged form into another child's" {
  with_held_form(() => {
    expect send("nasrin", "DECIDE teknaf 5 1 SAME {first}") == "DUPLICATE teknaf 5 2 {first}"
    expect send("savar", "CORRECT savar 17 1 {karim}") == "HELD savar 17 2"
  })
}

test "two small corrections can't turn a merged form into another child's" {
  with_held_form(() => {
    expect send("nasrin", "DECIDE teknaf 5 1 SAME {first}") == "DUPLICATE teknaf 5 2 {first}"
    halfway =
      each("2026-11-20 teknaf m1 f2 1", "2027-01-03 savar - - 1", "2026-08-01 savar m1 f1 1")
    expect send("savar", "CORRECT savar 17 1 {halfway}") == "HELD savar 17 2"
    expect send("savar", "CORRECT savar 17 2 {karim}") == "HELD savar 17 3"
  })
}

test "a correction into another child's details is held, until a registrar grants the number anew" {
  with_server(() => {
    expect send("savar", "REGISTER savar 1 {rina}") == "ISSUED savar 1 1 {first}"
    expect send("savar", "CORRECT savar 1 1 {parul}") == "HELD savar 1 2"
    expect send("savar", "FIND {first}") == "HELD savar 1 2 {parul}"

    // No other form is the reason, so it's HISTORY that shows why.
    expect send("nasrin", "MATCHES savar 1") == "LIST 0 END"
    expect send("nasrin", "HISTORY savar 1") == page("END", [
      "1 {today} savar REGISTER ISSUED {first} {rina}",
      "2 {today} savar CORRECT HELD - {parul}",
    ])

    expect send("nasrin", "DECIDE savar 1 2 NEW") == "ISSUED savar 1 3 {first}"
    expect send("savar", "CORRECT savar 1 3 2020-05-06 teknaf m9 f8 1")
      == "ISSUED savar 1 4 {first}"
    expect send("savar", "CORRECT savar 1 4 {rina}") == "HELD savar 1 5"
  })
}

test "small corrections can't add up to another child, even across a restart" {
  with_server(() => {
    expect send("savar", "REGISTER savar 1 {rina}") == "ISSUED savar 1 1 {first}"
    expect send("savar", "CORRECT savar 1 1 2026-07-07 dhaka m1 f2 1") == "ISSUED savar 1 2 {first}"
    start([])
    expect send("savar", "CORRECT savar 1 2 2026-07-06 dhaka m1 f2 1") == "HELD savar 1 3"

    expect send("teknaf", "REGISTER teknaf 1 {parul}") == "ISSUED teknaf 1 1 {second}"
    expect send("teknaf", "CORRECT teknaf 1 1 2020-05-05 teknaf m8 f9 1")
      == "ISSUED teknaf 1 2 {second}"
    expect send("teknaf", "CORRECT teknaf 1 2 2020-05-05 teknaf m8 f8 1") == "HELD teknaf 1 3"
  })
}

test "a correction that changes nothing is refused, whatever the form's standing" {
  with_server(() => {
    expect send("savar", "REGISTER savar 1 {rina}") == "ISSUED savar 1 1 {first}"
    expect send("teknaf", "REGISTER teknaf 1 {rina}") == "HELD teknaf 1 1"
    expect send("savar", "CORRECT savar 1 1 {rina}") == "ERR no_change"
    expect send("savar", "FIND {first}") == "ISSUED savar 1 1 {first} {rina}"
    expect send("teknaf", "CORRECT teknaf 1 1 2027-01-03 SAVAR M1 F1 01") == "ERR no_change"
    expect send("nasrin", "DECIDE teknaf 1 1 SAME {first}") == "DUPLICATE teknaf 1 2 {first}"
    expect send("teknaf", "CORRECT teknaf 1 2 {rina}") == "ERR no_change"
    expect send("teknaf", "CORRECT teknaf 1 1 {rina}") == "ERR stale"

    // A retransmission has the form's details too, but is answered.
    for _ in 0..2 {
      expect send("savar", "CORRECT savar 1 1 2027-01-03 dhaka m1 f1 1")
        == "ISSUED savar 1 2 {first}"
    }
  })
}
