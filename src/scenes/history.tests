// HISTORY, which shows a form's past.
import server/scenarios { move_clock, power_loss, start }
import ./helpers {
  child, first, page, rina, rina_by_father, send, today, tomorrow, with_held_form,
  with_rejected_form, with_server,
}

with scenarios

test "HISTORY shows each accepted change once, with its sender and how it left the form" {
  with_held_form(() => {
    expect send("teknaf", "REGISTER teknaf 5 {rina_by_father}") == "HELD teknaf 5 1"
    expect send("nasrin", "DECIDE teknaf 5 1 SAME {first}") == "DUPLICATE teknaf 5 2 {first}"
    power_loss()
    start([])
    expect send("savar", "CORRECT savar 17 1 2027-01-02 Savar M1 f1 1") == "HELD savar 17 2"
    expect send("habib", "DECIDE savar 17 2 NEW") == "ISSUED savar 17 3 {first}"
    expect send("savar", "REGISTER savar 17 {rina}") == "ISSUED savar 17 3 {first}"
    expect send("savar", "CORRECT savar 17 1 {rina}") == "ERR stale"

    expect send("savar", "HISTORY savar 17") == page("END", [
      "1 {today} savar REGISTER ISSUED {first} {rina}",
      "2 {today} savar CORRECT HELD - 2027-01-02 savar m1 f1 1",
      "3 {today} habib NEW ISSUED {first}",
    ])
    expect send("nasrin", "HISTORY teknaf 5") == page("END", [
      "1 {today} teknaf REGISTER HELD - {rina_by_father}",
      "2 {today} nasrin SAME DUPLICATE {first}",
    ])
  })
}

test "HISTORY starts after the given revision, however large that is" {
  with_rejected_form(() => {
    power_loss()
    start([])
    expect send("savar", "HISTORY savar 1 AFTER 1")
      == page("END", ["2 {today} nasrin REJECT REJECTED -"])
    for revision in ["2", "7", "9".repeat(30)] {
      expect send("savar", "HISTORY savar 1 AFTER {revision}") == "LIST 0 END"
    }
  })
}

test "HISTORY reports a malformed part, then a denial, then a form that was never filed" {
  with_held_form(() => {
    expect send(each("savar", "teknaf"), "HISTORY savar 17 AFTER x") == "ERR bad_revision"
    expect send("teknaf", "HISTORY savar 99") == "ERR denied"
    expect send("savar", "HISTORY savar 99") == "ERR no_such_form"
  })
}

test "a line of history keeps the day in Bangladesh when it was first accepted" {
  with_server(() => {
    move_clock(8h)  // It's 23:00 there.
    expect send("savar", "REGISTER savar 1 {rina}") == "ISSUED savar 1 1 {first}"
    move_clock(1h)
    expect send("savar", "REGISTER savar 1 {rina}") == "ISSUED savar 1 1 {first}"
    expect send("nasrin", "DECIDE savar 1 1 REJECT") == "REJECTED savar 1 2"
    expect send("savar", "HISTORY savar 1") == page("END", [
      "1 {today} savar REGISTER ISSUED {first} {rina}",
      "2 {tomorrow} nasrin REJECT REJECTED -",
    ])
  })
}

test "a long history comes in pages" {
  with_server(() => {
    for form in 1..=2 { _ = send("savar", "REGISTER savar {form} {child(form + 9)}") }

    details = List.filled_by(6, i => "2026-12-01 ward-{i} m10 f10 1")
    for i, corrected in details { _ = send("savar", "CORRECT savar 1 {i + 1} {corrected}") }

    lines = List.filled_by(6, i => "{i + 2} {today} savar CORRECT ISSUED {first} {details[i]}")
    expect send("savar", "HISTORY savar 1 AFTER 1") == page("MORE", lines[..5])
    expect send("savar", "HISTORY savar 1 AFTER 2") == page("END", lines[1..])
    expect send("savar", "HISTORY savar 1 AFTER 6") == page("END", lines[5..])
  })
}

test "a correction that brings an issued form closer to a rejected one isn't held, but is shown" {
  with_server(() => {
    distant = "2026-08-01 dhaka m1 f7 1"
    expect send("savar", "REGISTER savar 1 {distant}") == "ISSUED savar 1 1 {first}"
    expect send("savar", "REGISTER savar 2 {rina}") == "HELD savar 2 1"
    expect send("nasrin", "DECIDE savar 2 1 REJECT") == "REJECTED savar 2 2"
    expect send("savar", "CORRECT savar 1 1 {rina}") == "ISSUED savar 1 2 {first}"
    expect send("nasrin", "HISTORY savar 1") == page("END", [
      "1 {today} savar REGISTER ISSUED {first} {distant}",
      "2 {today} savar CORRECT ISSUED {first} {rina}",
    ])
  })
}
