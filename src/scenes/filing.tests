// Filing a form: retransmissions, twins, second reports and impossible dates.
import tasks
import server/scenarios { kill, move_clock, power_loss, send_sigterm, start }
import ./helpers { first, karim, rina, rinas_twin, second, send, tomorrow, with_server }

with scenarios

test "a retransmission gets the same number, even after a restart" {
  with_server(() => {
    for _ in 0..2 {
      expect send("savar", "REGISTER savar 17 {rina}") == "ISSUED savar 17 1 {first}"
    }

    match each("kill", "power", "term") {
      "kill" => kill()
      "power" => power_loss()
      else => send_sigterm()
    }

    start([])
    expect send("savar", "REGISTER savar 17 {rina}") == "ISSUED savar 17 1 {first}"
    expect send("savar", "REGISTER savar 18 {karim}") == "ISSUED savar 18 1 {second}"
  })
}

test "copies of a form that arrive together get one number" {
  with_server(() => {
    replies = simulate(only: [], () => {
      tasks.map_index(3, i => send("savar", "REGISTER savar 17 {rina}", link: i))
    })

    for reply in replies { expect reply == "ISSUED savar 17 1 {first}" }

    expect send("savar", "REGISTER savar 18 {rinas_twin}") == "ISSUED savar 18 1 {second}"
  })
}

test "a form's number can't be used for other details, but their spelling may differ" {
  with_server(() => {
    expect send("savar", "REGISTER savar 17 {rina}") == "ISSUED savar 17 1 {first}"
    expect send("savar", "REGISTER savar 17 {rinas_twin}") == "ERR form_in_use"
    expect send("savar", "REGISTER  Savar 017 2027-01-03 SAVAR M1 F1 01\r\n")
      == "ISSUED savar 17 1 {first}"
  })
}

test "twins get different numbers, whichever offices report them" {
  with_server(() => {
    office = each("savar", "teknaf")
    expect send("savar", "REGISTER savar 17 {rina}") == "ISSUED savar 17 1 {first}"
    expect send(office, "REGISTER {office} 18 {rinas_twin}") == "ISSUED {office} 18 1 {second}"
  })
}

test "a second report of a birth is held, and stays so when it's sent again" {
  with_server(() => {
    office = each("savar", "teknaf")
    report = each(rina, "2027-01-05 dhaka m1 - 1", "2027-01-03 savar - - 1")
    expect send("savar", "REGISTER savar 17 {rina}") == "ISSUED savar 17 1 {first}"
    for _ in 0..2 {
      expect send(office, "REGISTER {office} 5 {report}") == "HELD {office} 5 1"
    }

    expect send("savar", "REGISTER savar 18 {karim}") == "ISSUED savar 18 1 {second}"
  })
}

test "when two offices report a birth at once, one gets a number and the other is held" {
  with_server(() => {
    replies = simulate(only: [], () => {
      tasks.map(["savar", "teknaf"], office => send(office, "REGISTER {office} 1 {rina}"))
    })

    expect replies == ["ISSUED savar 1 1 {first}", "HELD teknaf 1 1"]
      or replies == ["HELD savar 1 1", "ISSUED teknaf 1 1 {first}"]
  })
}

test "a birth can't be later than today in Bangladesh" {
  with_server(() => {
    request = "REGISTER savar 17 {tomorrow} savar m1 f1 1"
    move_clock(8h)  // It's 23:00 there.
    expect send("savar", request) == "ERR future_date"
    move_clock(1h)
    expect send("savar", request) == "ISSUED savar 17 1 {first}"
    expect send("savar", "CORRECT savar 17 1 9999-12-31 savar m1 f1 1") == "ERR future_date"
    move_clock(-48h)
    expect send("savar", request) == "ISSUED savar 17 1 {first}"
  })
}

test "a birth can't be earlier than 1900" {
  with_server(() => {
    for date in ["0027-01-03", "1899-12-31"] {
      expect send("savar", "REGISTER savar 1 {date} savar m1 f1 1") == "ERR old_date"
    }

    earliest = "1900-01-01 savar m1 f1 1"
    expect send("savar", "REGISTER savar 1 {earliest}") == "ISSUED savar 1 1 {first}"
    expect send("savar", "CORRECT savar 1 1 1899-12-31 savar m1 f1 1") == "ERR old_date"
    expect send("savar", "SHOW savar 1") == "ISSUED savar 1 1 {first} {earliest}"
  })
}

test "an old date ranks among the errors as a future one does" {
  with_server(() => {
    (date, error) = each(("0027-01-03", "ERR old_date"), ("9027-01-03", "ERR future_date"))
    expect send("savar", "REGISTER savar 1 {rina}") == "ISSUED savar 1 1 {first}"
    for request in ["REGISTER savar 1", "CORRECT savar 1 7", "CORRECT savar 2 1"] {
      expect send("savar", "{request} {date} savar m1 f1 1") == error
      expect send("teknaf", "{request} {date} savar m1 f1 1") == "ERR denied"
      expect send("savar", "{request} {date} savar m1 f1 0") == "ERR bad_order"
    }
  })
}
