// What a rejection holds up, and what it doesn't.
import tasks
import server/scenarios { start }
import ./helpers {
  first, karim, page, parul, rina, rina_amended, rinas_twin, second, send, third, with_held_form,
  with_rejected_form, with_server,
}

with scenarios

test "a rejected birth that's filed again waits for a registrar, who is shown why" {
  with_rejected_form(() => {
    report = "2027-01-01 dhaka m1 - 1"
    expect send("teknaf", "REGISTER teknaf 1 {report}") == "HELD teknaf 1 1"
    expect send("savar", "REGISTER savar 2 {rina}") == "HELD savar 2 1"
    expect send("nasrin", "MATCHES savar 2")
      == page("END", ["REJECTED savar 1 2 {rina}", "HELD teknaf 1 1 {report}"])

    // The rejected form's number isn't used again.
    expect send("nasrin", "DECIDE savar 2 1 NEW") == "ISSUED savar 2 2 {second}"
  })
}

test "a rejection holds up only the forms that resemble it, and outlasts a restart" {
  with_rejected_form(() => {
    expect send("savar", "REGISTER savar 2 {rinas_twin}") == "ISSUED savar 2 1 {second}"
    expect send("savar", "REGISTER savar 3 2026-07-06 savar m1 f2 1") == "ISSUED savar 3 1 {third}"
    start([])
    expect send("savar", "REGISTER savar 4 2026-07-07 savar m2 f1 1") == "HELD savar 4 1"
  })
}

test "an issued form that's corrected into a rejected birth is held" {
  with_rejected_form(() => {
    expect send("savar", "REGISTER savar 2 2026-12-01 savar m7 f7 1") == "ISSUED savar 2 1 {second}"
    correction = each(rina, "2027-01-03 savar m1 f7 1")
    expect send("savar", "CORRECT savar 2 1 {correction}") == "HELD savar 2 2"
    expect send("nasrin", "MATCHES savar 2") == page("END", ["REJECTED savar 1 2 {rina}"])
  })
}

// Savar's form 1 has the first number, and Teknaf's second report of it has been rejected.
fn with_rejected_stray(scenario: fn()) {
  with_server(() => {
    expect send("savar", "REGISTER savar 1 {rina}") == "ISSUED savar 1 1 {first}"
    expect send("teknaf", "REGISTER teknaf 1 {rina}") == "HELD teknaf 1 1"
    expect send("nasrin", "DECIDE teknaf 1 1 REJECT") == "REJECTED teknaf 1 2"
    scenario()
  })
}

test "rejecting a stray second report doesn't hold up the true form's corrections" {
  with_rejected_stray(() => {
    expect send("savar", "CORRECT savar 1 1 2027-01-02 dhaka m1 f1 1") == "ISSUED savar 1 2 {first}"
    expect send("nasrin", "MATCHES savar 1") == page("END", ["REJECTED teknaf 1 2 {rina}"])
  })
}

test "a correction is let off only for the rejected forms that it resembled just before" {
  with_held_form(() => {
    expect send("nasrin", "DECIDE teknaf 5 1 REJECT") == "REJECTED teknaf 5 2"
    expect send("savar", "CORRECT savar 17 1 {rina_amended}") == "ISSUED savar 17 2 {first}"
    expect send("savar", "CORRECT savar 17 2 {rina}") == "HELD savar 17 3"
  })
}

test "a rejected form that a correction is let off for doesn't hide another" {
  with_rejected_stray(() => {
    report = "2027-01-03 savar m9 f9 1"
    expect send("teknaf", "REGISTER teknaf 2 {report}") == "ISSUED teknaf 2 1 {second}"
    expect send("nasrin", "DECIDE teknaf 2 1 REJECT") == "REJECTED teknaf 2 2"
    correction = each("2027-01-03 savar m1 f9 1", "2027-01-03 savar - - 1")
    expect send("savar", "CORRECT savar 1 1 {correction}") == "HELD savar 1 2"
  })
}

test "an office can't wipe out a rejection, though a registrar can decide the form again" {
  with_rejected_form(() => {
    expect send("savar", "CORRECT savar 1 2 {parul}") == "ERR form_rejected"
    expect send("savar", "CORRECT savar 1 2 {rina}") == "ERR form_rejected"
    expect send("savar", "CORRECT savar 1 1 {parul}") == "ERR stale"
    expect send("savar", "REGISTER savar 2 {rina}") == "HELD savar 2 1"
    expect send("nasrin", "MATCHES savar 2") == page("END", ["REJECTED savar 1 2 {rina}"])
    expect send("nasrin", "DECIDE savar 1 2 NEW") == "ISSUED savar 1 3 {first}"
  })
}

test "only a rejected form's latest details count" {
  with_server(() => {
    expect send("savar", "REGISTER savar 1 {rina}") == "ISSUED savar 1 1 {first}"
    expect send("savar", "CORRECT savar 1 1 {karim}") == "HELD savar 1 2"
    expect send("nasrin", "DECIDE savar 1 2 REJECT") == "REJECTED savar 1 3"
    expect send("savar", "REGISTER savar 2 {karim}") == "HELD savar 2 1"
    expect send("savar", "REGISTER savar 3 {rina}") == "ISSUED savar 3 1 {second}"
  })
}

test "a birth that's filed again just as it's rejected is held, whichever comes first" {
  with_server(() => {
    expect send("savar", "REGISTER savar 1 {rina}") == "ISSUED savar 1 1 {first}"
    replies = simulate(
      only: [],
      () => tasks.all(
        () => send("nasrin", "DECIDE savar 1 1 REJECT"),
        () => send("teknaf", "REGISTER teknaf 1 {rina}"),
      ),
    )
    expect replies == ("REJECTED savar 1 2", "HELD teknaf 1 1")
  })
}
