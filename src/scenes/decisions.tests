// A registrar's decisions, above all NEW and SAME.
import tasks
import server/scenarios { start }
import ./helpers {
  fifth, first, fourth, karim, mistyped, parul, rina, rina_by_father, rinas_twin, second, send,
  third, with_held_form, with_server,
}

with scenarios

test "a registrar decides a held form once, and its office learns how by sending it again" {
  with_held_form(() => {
    (decision, standing) = each(
      ("NEW", "ISSUED teknaf 5 2 {second}"),
      ("SAME {first}", "DUPLICATE teknaf 5 2 {first}"),
      ("REJECT", "REJECTED teknaf 5 2"),
    )
    expect send(each("savar", "teknaf"), "DECIDE teknaf 5 1 {decision}") == "ERR denied"
    for _ in 0..2 {
      expect send("nasrin", "DECIDE teknaf 5 1 {decision}") == standing
    }

    expect send("teknaf", "REGISTER teknaf 5 {rina_by_father}") == standing
  })
}

test "when two registrars decide at once, one is told that the form has changed" {
  with_held_form(() => {
    replies = simulate(
      only: [],
      () => tasks.all(
        () => send("nasrin", "DECIDE teknaf 5 1 NEW"),
        () => send("habib", "DECIDE teknaf 5 1 SAME {first}"),
      ),
    )
    expect replies == ("ISSUED teknaf 5 2 {second}", "ERR stale")
      or replies == ("ERR stale", "DUPLICATE teknaf 5 2 {first}")
  })
}

test "a decision can be reversed, and a late copy of it doesn't bring it back" {
  with_held_form(() => {
    expect send("nasrin", "DECIDE teknaf 5 1 NEW") == "ISSUED teknaf 5 2 {second}"
    expect send("habib", "DECIDE teknaf 5 2 SAME {first}") == "DUPLICATE teknaf 5 3 {first}"
    expect send("nasrin", "DECIDE teknaf 5 1 NEW") == "DUPLICATE teknaf 5 3 {first}"
    expect send("nasrin", "DECIDE teknaf 5 3 NEW") == "ISSUED teknaf 5 4 {second}"
  })
}

test "a form can't be merged with a twin, with itself, or with a number that isn't in use" {
  with_held_form(() => {
    expect send("nasrin", "DECIDE teknaf 5 1 SAME {second}") == "ERR no_such_number"
    expect send("savar", "REGISTER savar 18 {rinas_twin}") == "ISSUED savar 18 1 {second}"
    expect send("nasrin", "DECIDE teknaf 5 1 SAME {second}") == "ERR other_order"
    expect send("nasrin", "DECIDE teknaf 5 1 SAME {mistyped}") == "ERR bad_number"
    expect send("nasrin", "DECIDE savar 17 1 SAME {first}") == "ERR no_such_number"
    expect send("nasrin", "DECIDE savar 17 1 REJECT") == "REJECTED savar 17 2"
    expect send("nasrin", "DECIDE teknaf 5 1 SAME {first}") == "ERR no_such_number"
    expect send("nasrin", "DECIDE teknaf 6 1 NEW") == "ERR no_such_form"
    expect send("nasrin", "DECIDE teknaf 5 {each(0, 2)} NEW") == "ERR stale"
  })
}

test "a merge needs a parent in common, or the same date and place" {
  with_server(() => {
    expect send("savar", "REGISTER savar 1 {parul}") == "ISSUED savar 1 1 {first}"
    expect send("savar", "REGISTER savar 2 {rina}") == "ISSUED savar 2 1 {second}"
    expect send("teknaf", "REGISTER teknaf 1 {rina}") == "HELD teknaf 1 1"
    expect send("nasrin", "DECIDE teknaf 1 1 SAME {first}") == "ERR unrelated"
    expect send("nasrin", "DECIDE teknaf 1 1 SAME {second}") == "DUPLICATE teknaf 1 2 {second}"

    // The year is wrong, and the father is in the mother's place.
    expect send("teknaf", "REGISTER teknaf 2 2026-01-03 dhaka f1 - 1")
      == "ISSUED teknaf 2 1 {third}"
    expect send("nasrin", "DECIDE teknaf 2 1 SAME {second}") == "DUPLICATE teknaf 2 2 {second}"

    // The only parent is mistyped.
    expect send("teknaf", "REGISTER teknaf 3 2027-01-03 savar m01 - 1")
      == "ISSUED teknaf 3 1 {fourth}"
    expect send("nasrin", "DECIDE teknaf 3 1 SAME {second}") == "DUPLICATE teknaf 3 2 {second}"

    expect send("teknaf", "REGISTER teknaf 4 2027-01-03 dhaka m2 - 1")
      == "ISSUED teknaf 4 1 {fifth}"
    expect send("nasrin", "DECIDE teknaf 4 1 SAME {second}") == "ERR unrelated"
  })
}

test "an unknown parent isn't one in common, and other errors rank before unrelated" {
  with_server(() => {
    expect send("savar", "REGISTER savar 1 2027-01-03 savar - - 1") == "ISSUED savar 1 1 {first}"
    expect send("savar", "REGISTER savar 2 2027-01-02 savar - - 1") == "ISSUED savar 2 1 {second}"
    expect send("savar", "REGISTER savar 3 2027-01-02 savar - - 2") == "ISSUED savar 3 1 {third}"
    expect send("nasrin", "DECIDE savar 2 1 SAME {first}") == "ERR unrelated"
    expect send("nasrin", "DECIDE savar 2 1 SAME {first} 2") == "ERR stale"
    expect send("nasrin", "DECIDE savar 3 1 SAME {first}") == "ERR other_order"
  })
}

test "a number can't be withdrawn while a duplicate has been given it" {
  with_held_form(() => {
    expect send("nasrin", "DECIDE teknaf 5 1 SAME {first}") == "DUPLICATE teknaf 5 2 {first}"
    expect send("savar", "REGISTER savar 18 {karim}") == "ISSUED savar 18 1 {second}"
    withdrawal = each("REJECT", "SAME {second}")
    expect send("nasrin", "DECIDE savar 17 1 {withdrawal}") == "ERR has_duplicates"
  })
}

// Savar's form 2 and Teknaf's form 1 both report Rina's birth, and are held for a vaguer form.
fn with_two_held_reports(scenario: fn()) {
  with_server(() => {
    expect send("savar", "REGISTER savar 1 2027-01-03 savar - - 1") == "ISSUED savar 1 1 {first}"
    expect send("savar", "REGISTER savar 2 {rina}") == "HELD savar 2 1"
    expect send("teknaf", "REGISTER teknaf 1 {rina}") == "HELD teknaf 1 1"
    scenario()
  })
}

test "NEW is refused while an issued form has the same known mother, date and order" {
  with_two_held_reports(() => {
    expect send("nasrin", "DECIDE savar 2 1 NEW") == "ISSUED savar 2 2 {second}"
    expect send("habib", "DECIDE teknaf 1 1 NEW") == "ERR already_issued"
    expect send("habib", "DECIDE teknaf 1 1 SAME {second} 2") == "DUPLICATE teknaf 1 2 {second}"

    // Reports with another mother, or with none, are left to the registrar.
    expect send("teknaf", "REGISTER teknaf 2 2027-01-03 savar m2 f1 1") == "HELD teknaf 2 1"
    expect send("nasrin", "DECIDE teknaf 2 1 NEW") == "ISSUED teknaf 2 2 {third}"
    expect send("teknaf", "REGISTER teknaf 3 2027-01-03 savar - - 1") == "HELD teknaf 3 1"
    expect send("nasrin", "DECIDE teknaf 3 1 NEW") == "ISSUED teknaf 3 2 {fourth}"
  })
}

test "NEW is left to the registrar if the report has another date, mother or order" {
  with_server(() => {
    expect send("savar", "REGISTER savar 1 {rina}") == "ISSUED savar 1 1 {first}"
    report = each("2027-01-02 savar m1 f1 1", "2027-01-03 savar f1 m1 1", rinas_twin)
    _ = send("teknaf", "REGISTER teknaf 1 {report}")
    expect send("nasrin", "DECIDE teknaf 1 1 NEW") == "ISSUED teknaf 1 2 {second}"
  })
}

test "when two registrars decide two reports of one child NEW at once, it gets one number" {
  with_two_held_reports(() => {
    replies = simulate(
      only: [],
      () => tasks.all(
        () => send("nasrin", "DECIDE savar 2 1 NEW"),
        () => send("habib", "DECIDE teknaf 1 1 NEW"),
      ),
    )
    expect replies == ("ISSUED savar 2 2 {second}", "ERR already_issued")
      or replies == ("ERR already_issued", "ISSUED teknaf 1 2 {second}")
  })
}

test "NEW doesn't bring back a form's own number while the child has another" {
  with_two_held_reports(() => {
    expect send("nasrin", "DECIDE savar 2 1 NEW") == "ISSUED savar 2 2 {second}"
    expect send("nasrin", "DECIDE savar 2 2 NEW") == "ISSUED savar 2 3 {second}"
    expect send("nasrin", "DECIDE savar 2 3 REJECT") == "REJECTED savar 2 4"
    expect send("habib", "DECIDE teknaf 1 1 NEW") == "ISSUED teknaf 1 2 {third}"
    start([])
    expect send("nasrin", "DECIDE savar 2 4 NEW") == "ERR already_issued"
    expect send("nasrin", "DECIDE savar 2 3 NEW") == "ERR stale"
    expect send("nasrin", "DECIDE savar 2 1 NEW") == "REJECTED savar 2 4"
  })
}
