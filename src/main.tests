// These tests run the real main on a simulated network, disk and clock.
import tasks
import server/scenarios {
  checkpoint, kill, move_clock, power_loss, send_sigterm, set_disk_fault, start, udp_connect_to,
  wait, write_bytes,
}
import ./model { DeskStep }

with scenarios

// The details of three births that share no parent or date, and of the first one's twin.
const rina = "2027-01-03 savar m1 f1 1"
const rinas_twin = "2027-01-03 savar m1 f1 2"
const karim = "2026-11-20 teknaf m2 f2 1"
const parul = "2020-05-05 teknaf m9 f9 1"

// Each of these resembles Rina's, but they don't resemble each other.
const rina_by_father = "2027-01-03 savar - f1 1"
const rina_amended = "2027-01-03 savar m1 f2 1"

// The details of births that have nothing in common, for `n` from 2 on.
fn child(n: Int) -> Text { "2026-12-01 savar m{n} f{n} 1" }

// The numbers that a new desk issues.
const first = "10000000016"
const second = "10000000027"
const third = "10000000034"
const fourth = "10000000042"
const fifth = "10000000050"
const sixth = "10000000069"
const seventh = "10000000075"

// The first number, with its last two digits swapped.
const mistyped = "10000000061"

// A scene begins on this day, at 15:00 in Bangladesh.
const today = "2027-03-01"
const tomorrow = "2027-03-02"

fn token(name: Str) -> Text { "{name}-0123456789abcdef" }

// Savar and Teknaf are offices, and Nasrin and Habib are registrars.
fn with_server(files: [(Str, [u8])] = [], scenario: fn()) {
  settings: List<Text> = [
    "OFFICES=savar:{token("savar")},teknaf:{token("teknaf")}",
    "REGISTRARS=nasrin:{token("nasrin")},habib:{token("habib")}",
    "--listen",
    "127.0.0.1:8090",
    "--data",
    "data",
  ]
  scenarios.run(main, settings: settings, files: files, scenario)
}

// Sends a datagram from the named link, and returns the reply, which is empty if there's none.
fn exchange(link: Str, datagram: [u8]) -> Text {
  udp_connect_to(link, 8090)
  write_bytes(link, datagram, 10s).bytes().utf8_lossy()
}

// Sends a request with the caller's token, and returns the reply without its tag.
fn send(caller: Str, request: Str, link: Int = 0) -> Text {
  exchange("{caller}-{link}", "t {token(caller)} {request}").trim_prefix("t ").trim_end()
}

// The reply to a request for a list that isn't empty. `ending` is END or MORE.
fn page(ending: Str, lines: [Text]) -> Text { "LIST {lines.size} {ending}\n{lines.join("\n")}" }

test "a retransmission gets the same number, even after a restart" {
  with_server(() => {
    for _ in 0..2 {
      expect send("savar", "REGISTER savar 17 {rina}") == "ISSUED savar 17 1 {first}"
    }

    match each("kill", "power", "term") {
      "kill" => kill()
      "power" => power_loss()
      else => send_sigterm()
    }

    start([])
    expect send("savar", "REGISTER savar 17 {rina}") == "ISSUED savar 17 1 {first}"
    expect send("savar", "REGISTER savar 18 {karim}") == "ISSUED savar 18 1 {second}"
  })
}

test "with DATA_THERE, a desk that can't find its data won't start again from the first number" {
  with_server(() => {
    expect send("savar", "REGISTER savar 17 {rina}") == "ISSUED savar 17 1 {first}"
    send_sigterm()

    // The first try mustn't leave an empty store for the second to find.
    for link in 1..=2 {
      since = checkpoint()
      start(["DATA_THERE=1", "--listen", "127.0.0.1:8090", "--data", "unmounted"])
      expect since.exit_codes() == [2] and since.was_logged("error: DATA_THERE")
      expect send("savar", "REGISTER savar 18 {karim}", link) == ""
    }

    start(["DATA_THERE=1", "--listen", "127.0.0.1:8090", "--data", "data"])
    expect send("savar", "REGISTER savar 18 {karim}") == "ISSUED savar 18 1 {second}"
    expect send("savar", "REGISTER savar 17 {rina}") == "ISSUED savar 17 1 {first}"
  })
}

test "copies of a form that arrive together get one number" {
  with_server(() => {
    replies = simulate(only: [], () => {
      tasks.map_index(3, i => send("savar", "REGISTER savar 17 {rina}", link: i))
    })

    for reply in replies { expect reply == "ISSUED savar 17 1 {first}" }

    expect send("savar", "REGISTER savar 18 {rinas_twin}") == "ISSUED savar 18 1 {second}"
  })
}

test "a form's number can't be used for other details, but their spelling may differ" {
  with_server(() => {
    expect send("savar", "REGISTER savar 17 {rina}") == "ISSUED savar 17 1 {first}"
    expect send("savar", "REGISTER savar 17 {rinas_twin}") == "ERR form_in_use"
    expect send("savar", "REGISTER  Savar 017 2027-01-03 SAVAR M1 F1 01\r\n")
      == "ISSUED savar 17 1 {first}"
  })
}

test "a reply has its request's tag, and other datagrams get none" {
  with_server(() => {
    expect exchange("savar", "a-41 {token("savar")} REGISTER savar") == "a-41 ERR bad_request\n"
    expect exchange("savar", "a-41 ERR bad_request\n") == ""
    expect exchange("savar", [0xff, 0, 1]) == ""
    expect exchange("savar", "t {token("savar")} REGISTER savar 17 {rina}".pad_end(1201)) == ""
  })
}

test "a form that can't be saved gets no number until it can" {
  with_server(() => {
    set_disk_fault(:full)
    expect send("savar", "REGISTER savar 17 {rina}") == "ERR try_again"
    set_disk_fault(:ok)
    expect send("savar", "REGISTER savar 17 {rina}") == "ISSUED savar 17 1 {first}"
  })
}

test "a shutdown answers a request that has begun" {
  with_server(() => {
    since = checkpoint()
    set_disk_fault(:slow(1s))
    (reply, _) = tasks.all(
      () => send("savar", "REGISTER savar 17 {rina}"),
      () => {
        wait(100ms)
        send_sigterm()
      },
    )
    expect reply == "ISSUED savar 17 1 {first}"
    expect since.exit_codes() == [0]
  })
}

test "only an office's own token files its forms" {
  with_server(() => {
    for caller in ["teknaf", "nasrin", "stranger"] {
      expect send(caller, "REGISTER savar 17 {karim}") == "ERR denied"
    }

    expect send("savar", "REGISTER savar 17 {rina}") == "ISSUED savar 17 1 {first}"
    expect send("teknaf", "REGISTER savar 17 {rina}") == "ERR denied"
    expect send("teknaf", "REGISTER teknaf 17 {karim}") == "ISSUED teknaf 17 1 {second}"
  })
}

test "a stranger never gets more bytes than they sent" {
  with_server(() => {
    expect exchange("stranger", "t {"x".repeat(15)}") == ""
    expect exchange("stranger", "t {"x".repeat(16)}") == "t ERR denied\n"
  })
}

test "the server won't start with a shared token, or a name that isn't a code" {
  with_server(() => {
    send_sigterm()
    since = checkpoint()
    (variable, value) = each(
      ("REGISTRARS", "nasrin:{token("savar")}"),
      ("REGISTRARS", "nasrin:{token("nasrin")},habib:{token("nasrin")}"),
      ("REGISTRARS", "Nasrin:{token("nasrin")}"),
      ("OFFICES", "savar:{token("savar")},teknaf:{token("savar")}"),
      ("OFFICES", "Savar:{token("savar")}"),
    )
    start(["{variable}={value}"])
    expect since.exit_codes() == [2] and since.was_logged("error: {variable}")
  })
}

test "a token has to be exact, and stops working once it's replaced" {
  with_server(() => {
    right = token("savar")
    for wrong in [right.upper_ascii(), "{right}0", Text(right.first_bytes(right.size - 1))] {
      expect exchange("savar", "t {wrong} SHOW savar 17") == "t ERR denied\n"
    }

    start(["OFFICES=savar:{token("new")},teknaf:short-token"])
    expect send("savar", "SHOW savar 17") == "ERR denied"
    expect send("new", "SHOW savar 17") == "ERR no_such_form"
    expect exchange("teknaf", "t short-token SHOW teknaf 5") == ""
  })
}

test "a token with a space in it lets the server start, but never works" {
  with_server(() => {
    (spaced, reply) = each(
      ("{"x".repeat(15)} {token("savar")}", ""),
      ("{"x".repeat(16)} {token("savar")}", "t ERR denied\n"),
    )
    start(["OFFICES=savar:{spaced}"])
    expect exchange("savar", "t {spaced} SHOW savar 17") == reply
    expect send("nasrin", "QUEUE") == "LIST 0 END"
  })
}

test "an office and a registrar who share a name don't share their rights" {
  with_held_form(() => {
    start(["REGISTRARS=teknaf:{token("nasrin")}"])
    expect send("teknaf", "DECIDE teknaf 5 1 NEW") == "ERR denied"
    expect send("nasrin", "CORRECT teknaf 5 1 {karim}") == "ERR denied"
    expect send("nasrin", "DECIDE teknaf 5 1 NEW") == "ISSUED teknaf 5 2 {second}"
  })
}

test "twins get different numbers, whichever offices report them" {
  with_server(() => {
    office = each("savar", "teknaf")
    expect send("savar", "REGISTER savar 17 {rina}") == "ISSUED savar 17 1 {first}"
    expect send(office, "REGISTER {office} 18 {rinas_twin}") == "ISSUED {office} 18 1 {second}"
  })
}

test "a second report of a birth is held, and stays so when it's sent again" {
  with_server(() => {
    office = each("savar", "teknaf")
    report = each(rina, "2027-01-05 dhaka m1 - 1", "2027-01-03 savar - - 1")
    expect send("savar", "REGISTER savar 17 {rina}") == "ISSUED savar 17 1 {first}"
    for _ in 0..2 {
      expect send(office, "REGISTER {office} 5 {report}") == "HELD {office} 5 1"
    }

    expect send("savar", "REGISTER savar 18 {karim}") == "ISSUED savar 18 1 {second}"
  })
}

test "when two offices report a birth at once, one gets a number and the other is held" {
  with_server(() => {
    replies = simulate(only: [], () => {
      tasks.map(["savar", "teknaf"], office => send(office, "REGISTER {office} 1 {rina}"))
    })

    expect replies == ["ISSUED savar 1 1 {first}", "HELD teknaf 1 1"]
      or replies == ["HELD savar 1 1", "ISSUED teknaf 1 1 {first}"]
  })
}

test "a birth can't be later than today in Bangladesh" {
  with_server(() => {
    request = "REGISTER savar 17 {tomorrow} savar m1 f1 1"
    move_clock(8h)  // It's 23:00 there.
    expect send("savar", request) == "ERR future_date"
    move_clock(1h)
    expect send("savar", request) == "ISSUED savar 17 1 {first}"
    expect send("savar", "CORRECT savar 17 1 9999-12-31 savar m1 f1 1") == "ERR future_date"
    move_clock(-48h)
    expect send("savar", request) == "ISSUED savar 17 1 {first}"
  })
}

test "a birth can't be earlier than 1900" {
  with_server(() => {
    for date in ["0027-01-03", "1899-12-31"] {
      expect send("savar", "REGISTER savar 1 {date} savar m1 f1 1") == "ERR old_date"
    }

    earliest = "1900-01-01 savar m1 f1 1"
    expect send("savar", "REGISTER savar 1 {earliest}") == "ISSUED savar 1 1 {first}"
    expect send("savar", "CORRECT savar 1 1 1899-12-31 savar m1 f1 1") == "ERR old_date"
    expect send("savar", "SHOW savar 1") == "ISSUED savar 1 1 {first} {earliest}"
  })
}

test "an old date ranks among the errors as a future one does" {
  with_server(() => {
    (date, error) = each(("0027-01-03", "ERR old_date"), ("9027-01-03", "ERR future_date"))
    expect send("savar", "REGISTER savar 1 {rina}") == "ISSUED savar 1 1 {first}"
    for request in ["REGISTER savar 1", "CORRECT savar 1 7", "CORRECT savar 2 1"] {
      expect send("savar", "{request} {date} savar m1 f1 1") == error
      expect send("teknaf", "{request} {date} savar m1 f1 1") == "ERR denied"
      expect send("savar", "{request} {date} savar m1 f1 0") == "ERR bad_order"
    }
  })
}

// ## Reviews

// Savar's form 17 has the first number, and Teknaf's form 5 is held as a second report of it.
fn with_held_form(scenario: fn()) {
  with_server(() => {
    expect send("savar", "REGISTER savar 17 {rina}") == "ISSUED savar 17 1 {first}"
    expect send("teknaf", "REGISTER teknaf 5 {rina_by_father}") == "HELD teknaf 5 1"
    scenario()
  })
}

test "a registrar decides a held form once, and its office learns how by sending it again" {
  with_held_form(() => {
    (decision, standing) = each(
      ("NEW", "ISSUED teknaf 5 2 {second}"),
      ("SAME {first}", "DUPLICATE teknaf 5 2 {first}"),
      ("REJECT", "REJECTED teknaf 5 2"),
    )
    expect send(each("savar", "teknaf"), "DECIDE teknaf 5 1 {decision}") == "ERR denied"
    for _ in 0..2 {
      expect send("nasrin", "DECIDE teknaf 5 1 {decision}") == standing
    }

    expect send("teknaf", "REGISTER teknaf 5 {rina_by_father}") == standing
  })
}

test "when two registrars decide at once, one is told that the form has changed" {
  with_held_form(() => {
    replies = simulate(
      only: [],
      () => tasks.all(
        () => send("nasrin", "DECIDE teknaf 5 1 NEW"),
        () => send("habib", "DECIDE teknaf 5 1 SAME {first}"),
      ),
    )
    expect replies == ("ISSUED teknaf 5 2 {second}", "ERR stale")
      or replies == ("ERR stale", "DUPLICATE teknaf 5 2 {first}")
  })
}

test "a decision can be reversed, and a late copy of it doesn't bring it back" {
  with_held_form(() => {
    expect send("nasrin", "DECIDE teknaf 5 1 NEW") == "ISSUED teknaf 5 2 {second}"
    expect send("habib", "DECIDE teknaf 5 2 SAME {first}") == "DUPLICATE teknaf 5 3 {first}"
    expect send("nasrin", "DECIDE teknaf 5 1 NEW") == "DUPLICATE teknaf 5 3 {first}"
    expect send("nasrin", "DECIDE teknaf 5 3 NEW") == "ISSUED teknaf 5 4 {second}"
  })
}

test "a form can't be merged with a twin, with itself, or with a number that isn't in use" {
  with_held_form(() => {
    expect send("nasrin", "DECIDE teknaf 5 1 SAME {second}") == "ERR no_such_number"
    expect send("savar", "REGISTER savar 18 {rinas_twin}") == "ISSUED savar 18 1 {second}"
    expect send("nasrin", "DECIDE teknaf 5 1 SAME {second}") == "ERR other_order"
    expect send("nasrin", "DECIDE teknaf 5 1 SAME {mistyped}") == "ERR bad_number"
    expect send("nasrin", "DECIDE savar 17 1 SAME {first}") == "ERR no_such_number"
    expect send("nasrin", "DECIDE savar 17 1 REJECT") == "REJECTED savar 17 2"
    expect send("nasrin", "DECIDE teknaf 5 1 SAME {first}") == "ERR no_such_number"
    expect send("nasrin", "DECIDE teknaf 6 1 NEW") == "ERR no_such_form"
    expect send("nasrin", "DECIDE teknaf 5 {each(0, 2)} NEW") == "ERR stale"
  })
}

test "a merge needs a parent in common, or the same date and place" {
  with_server(() => {
    expect send("savar", "REGISTER savar 1 {parul}") == "ISSUED savar 1 1 {first}"
    expect send("savar", "REGISTER savar 2 {rina}") == "ISSUED savar 2 1 {second}"
    expect send("teknaf", "REGISTER teknaf 1 {rina}") == "HELD teknaf 1 1"
    expect send("nasrin", "DECIDE teknaf 1 1 SAME {first}") == "ERR unrelated"
    expect send("nasrin", "DECIDE teknaf 1 1 SAME {second}") == "DUPLICATE teknaf 1 2 {second}"

    // The year is wrong, and the father is in the mother's place.
    expect send("teknaf", "REGISTER teknaf 2 2026-01-03 dhaka f1 - 1")
      == "ISSUED teknaf 2 1 {third}"
    expect send("nasrin", "DECIDE teknaf 2 1 SAME {second}") == "DUPLICATE teknaf 2 2 {second}"

    // The only parent is mistyped.
    expect send("teknaf", "REGISTER teknaf 3 2027-01-03 savar m01 - 1")
      == "ISSUED teknaf 3 1 {fourth}"
    expect send("nasrin", "DECIDE teknaf 3 1 SAME {second}") == "DUPLICATE teknaf 3 2 {second}"

    expect send("teknaf", "REGISTER teknaf 4 2027-01-03 dhaka m2 - 1")
      == "ISSUED teknaf 4 1 {fifth}"
    expect send("nasrin", "DECIDE teknaf 4 1 SAME {second}") == "ERR unrelated"
  })
}

test "an unknown parent isn't one in common, and other errors rank before unrelated" {
  with_server(() => {
    expect send("savar", "REGISTER savar 1 2027-01-03 savar - - 1") == "ISSUED savar 1 1 {first}"
    expect send("savar", "REGISTER savar 2 2027-01-02 savar - - 1") == "ISSUED savar 2 1 {second}"
    expect send("savar", "REGISTER savar 3 2027-01-02 savar - - 2") == "ISSUED savar 3 1 {third}"
    expect send("nasrin", "DECIDE savar 2 1 SAME {first}") == "ERR unrelated"
    expect send("nasrin", "DECIDE savar 2 1 SAME {first} 2") == "ERR stale"
    expect send("nasrin", "DECIDE savar 3 1 SAME {first}") == "ERR other_order"
  })
}

test "a number can't be withdrawn while a duplicate has been given it" {
  with_held_form(() => {
    expect send("nasrin", "DECIDE teknaf 5 1 SAME {first}") == "DUPLICATE teknaf 5 2 {first}"
    expect send("savar", "REGISTER savar 18 {karim}") == "ISSUED savar 18 1 {second}"
    withdrawal = each("REJECT", "SAME {second}")
    expect send("nasrin", "DECIDE savar 17 1 {withdrawal}") == "ERR has_duplicates"
  })
}

// Savar's form 2 and Teknaf's form 1 both report Rina's birth, and are held for a vaguer form.
fn with_two_held_reports(scenario: fn()) {
  with_server(() => {
    expect send("savar", "REGISTER savar 1 2027-01-03 savar - - 1") == "ISSUED savar 1 1 {first}"
    expect send("savar", "REGISTER savar 2 {rina}") == "HELD savar 2 1"
    expect send("teknaf", "REGISTER teknaf 1 {rina}") == "HELD teknaf 1 1"
    scenario()
  })
}

test "NEW is refused while an issued form has the same known mother, date and order" {
  with_two_held_reports(() => {
    expect send("nasrin", "DECIDE savar 2 1 NEW") == "ISSUED savar 2 2 {second}"
    expect send("habib", "DECIDE teknaf 1 1 NEW") == "ERR already_issued"
    expect send("habib", "DECIDE teknaf 1 1 SAME {second} 2") == "DUPLICATE teknaf 1 2 {second}"

    // Reports with another mother, or with none, are left to the registrar.
    expect send("teknaf", "REGISTER teknaf 2 2027-01-03 savar m2 f1 1") == "HELD teknaf 2 1"
    expect send("nasrin", "DECIDE teknaf 2 1 NEW") == "ISSUED teknaf 2 2 {third}"
    expect send("teknaf", "REGISTER teknaf 3 2027-01-03 savar - - 1") == "HELD teknaf 3 1"
    expect send("nasrin", "DECIDE teknaf 3 1 NEW") == "ISSUED teknaf 3 2 {fourth}"
  })
}

test "NEW is left to the registrar if the report has another date, mother or order" {
  with_server(() => {
    expect send("savar", "REGISTER savar 1 {rina}") == "ISSUED savar 1 1 {first}"
    report = each("2027-01-02 savar m1 f1 1", "2027-01-03 savar f1 m1 1", rinas_twin)
    _ = send("teknaf", "REGISTER teknaf 1 {report}")
    expect send("nasrin", "DECIDE teknaf 1 1 NEW") == "ISSUED teknaf 1 2 {second}"
  })
}

test "when two registrars decide two reports of one child NEW at once, it gets one number" {
  with_two_held_reports(() => {
    replies = simulate(
      only: [],
      () => tasks.all(
        () => send("nasrin", "DECIDE savar 2 1 NEW"),
        () => send("habib", "DECIDE teknaf 1 1 NEW"),
      ),
    )
    expect replies == ("ISSUED savar 2 2 {second}", "ERR already_issued")
      or replies == ("ERR already_issued", "ISSUED teknaf 1 2 {second}")
  })
}

test "NEW doesn't bring back a form's own number while the child has another" {
  with_two_held_reports(() => {
    expect send("nasrin", "DECIDE savar 2 1 NEW") == "ISSUED savar 2 2 {second}"
    expect send("nasrin", "DECIDE savar 2 2 NEW") == "ISSUED savar 2 3 {second}"
    expect send("nasrin", "DECIDE savar 2 3 REJECT") == "REJECTED savar 2 4"
    expect send("habib", "DECIDE teknaf 1 1 NEW") == "ISSUED teknaf 1 2 {third}"
    start([])
    expect send("nasrin", "DECIDE savar 2 4 NEW") == "ERR already_issued"
    expect send("nasrin", "DECIDE savar 2 3 NEW") == "ERR stale"
    expect send("nasrin", "DECIDE savar 2 1 NEW") == "REJECTED savar 2 4"
  })
}

// ## Rejections

// Savar's form 1 had the first number, and has been rejected.
fn with_rejected_form(scenario: fn()) {
  with_server(() => {
    expect send("savar", "REGISTER savar 1 {rina}") == "ISSUED savar 1 1 {first}"
    expect send("nasrin", "DECIDE savar 1 1 REJECT") == "REJECTED savar 1 2"
    scenario()
  })
}

test "a rejected birth that's filed again waits for a registrar, who is shown why" {
  with_rejected_form(() => {
    report = "2027-01-01 dhaka m1 - 1"
    expect send("teknaf", "REGISTER teknaf 1 {report}") == "HELD teknaf 1 1"
    expect send("savar", "REGISTER savar 2 {rina}") == "HELD savar 2 1"
    expect send("nasrin", "MATCHES savar 2")
      == page("END", ["REJECTED savar 1 2 {rina}", "HELD teknaf 1 1 {report}"])

    // The rejected form's number isn't used again.
    expect send("nasrin", "DECIDE savar 2 1 NEW") == "ISSUED savar 2 2 {second}"
  })
}

test "a rejection holds up only the forms that resemble it, and outlasts a restart" {
  with_rejected_form(() => {
    expect send("savar", "REGISTER savar 2 {rinas_twin}") == "ISSUED savar 2 1 {second}"
    expect send("savar", "REGISTER savar 3 2026-07-06 savar m1 f2 1") == "ISSUED savar 3 1 {third}"
    start([])
    expect send("savar", "REGISTER savar 4 2026-07-07 savar m2 f1 1") == "HELD savar 4 1"
  })
}

test "an issued form that's corrected into a rejected birth is held" {
  with_rejected_form(() => {
    expect send("savar", "REGISTER savar 2 2026-12-01 savar m7 f7 1") == "ISSUED savar 2 1 {second}"
    correction = each(rina, "2027-01-03 savar m1 f7 1")
    expect send("savar", "CORRECT savar 2 1 {correction}") == "HELD savar 2 2"
    expect send("nasrin", "MATCHES savar 2") == page("END", ["REJECTED savar 1 2 {rina}"])
  })
}

// Savar's form 1 has the first number, and Teknaf's second report of it has been rejected.
fn with_rejected_stray(scenario: fn()) {
  with_server(() => {
    expect send("savar", "REGISTER savar 1 {rina}") == "ISSUED savar 1 1 {first}"
    expect send("teknaf", "REGISTER teknaf 1 {rina}") == "HELD teknaf 1 1"
    expect send("nasrin", "DECIDE teknaf 1 1 REJECT") == "REJECTED teknaf 1 2"
    scenario()
  })
}

test "rejecting a stray second report doesn't hold up the true form's corrections" {
  with_rejected_stray(() => {
    expect send("savar", "CORRECT savar 1 1 2027-01-02 dhaka m1 f1 1") == "ISSUED savar 1 2 {first}"
    expect send("nasrin", "MATCHES savar 1") == page("END", ["REJECTED teknaf 1 2 {rina}"])
  })
}

test "a correction is let off only for the rejected forms that it resembled just before" {
  with_held_form(() => {
    expect send("nasrin", "DECIDE teknaf 5 1 REJECT") == "REJECTED teknaf 5 2"
    expect send("savar", "CORRECT savar 17 1 {rina_amended}") == "ISSUED savar 17 2 {first}"
    expect send("savar", "CORRECT savar 17 2 {rina}") == "HELD savar 17 3"
  })
}

test "a rejected form that a correction is let off for doesn't hide another" {
  with_rejected_stray(() => {
    report = "2027-01-03 savar m9 f9 1"
    expect send("teknaf", "REGISTER teknaf 2 {report}") == "ISSUED teknaf 2 1 {second}"
    expect send("nasrin", "DECIDE teknaf 2 1 REJECT") == "REJECTED teknaf 2 2"
    correction = each("2027-01-03 savar m1 f9 1", "2027-01-03 savar - - 1")
    expect send("savar", "CORRECT savar 1 1 {correction}") == "HELD savar 1 2"
  })
}

test "an office can't wipe out a rejection, though a registrar can decide the form again" {
  with_rejected_form(() => {
    expect send("savar", "CORRECT savar 1 2 {parul}") == "ERR form_rejected"
    expect send("savar", "CORRECT savar 1 2 {rina}") == "ERR form_rejected"
    expect send("savar", "CORRECT savar 1 1 {parul}") == "ERR stale"
    expect send("savar", "REGISTER savar 2 {rina}") == "HELD savar 2 1"
    expect send("nasrin", "MATCHES savar 2") == page("END", ["REJECTED savar 1 2 {rina}"])
    expect send("nasrin", "DECIDE savar 1 2 NEW") == "ISSUED savar 1 3 {first}"
  })
}

test "only a rejected form's latest details count" {
  with_server(() => {
    expect send("savar", "REGISTER savar 1 {rina}") == "ISSUED savar 1 1 {first}"
    expect send("savar", "CORRECT savar 1 1 {karim}") == "HELD savar 1 2"
    expect send("nasrin", "DECIDE savar 1 2 REJECT") == "REJECTED savar 1 3"
    expect send("savar", "REGISTER savar 2 {karim}") == "HELD savar 2 1"
    expect send("savar", "REGISTER savar 3 {rina}") == "ISSUED savar 3 1 {second}"
  })
}

test "a birth that's filed again just as it's rejected is held, whichever comes first" {
  with_server(() => {
    expect send("savar", "REGISTER savar 1 {rina}") == "ISSUED savar 1 1 {first}"
    replies = simulate(
      only: [],
      () => tasks.all(
        () => send("nasrin", "DECIDE savar 1 1 REJECT"),
        () => send("teknaf", "REGISTER teknaf 1 {rina}"),
      ),
    )
    expect replies == ("REJECTED savar 1 2", "HELD teknaf 1 1")
  })
}

// ## Corrections

test "a correction keeps the number, and late copies of earlier requests don't undo it" {
  with_server(() => {
    correction = "CORRECT savar 17 1 2027-01-02 savar m1 f1 1"
    expect send("savar", "REGISTER savar 17 {rina}") == "ISSUED savar 17 1 {first}"
    expect send(each("teknaf", "nasrin"), correction) == "ERR denied"
    for _ in 0..2 {
      expect send("savar", correction) == "ISSUED savar 17 2 {first}"
    }

    expect send("savar", "CORRECT savar 17 1 {karim}") == "ERR stale"
    expect send("savar", "CORRECT savar 17 2 {rina_amended}") == "ISSUED savar 17 3 {first}"
    expect send("savar", correction) == "ISSUED savar 17 3 {first}"
    expect send("savar", "REGISTER savar 17 {rina}") == "ISSUED savar 17 3 {first}"

    // Later forms are compared with the corrected details.
    expect send("teknaf", "REGISTER teknaf 1 {karim}") == "HELD teknaf 1 1"
    expect send("teknaf", "REGISTER teknaf 2 {rina_by_father}") == "ISSUED teknaf 2 1 {second}"
  })
}

test "a correction that makes a form resemble another holds it, and its number waits for it" {
  with_server(() => {
    expect send("savar", "REGISTER savar 17 {rina}") == "ISSUED savar 17 1 {first}"
    filed = each(rinas_twin, karim)
    expect send("teknaf", "REGISTER teknaf 5 {filed}") == "ISSUED teknaf 5 1 {second}"
    expect send("teknaf", "CORRECT teknaf 5 1 2027-01-03 savar m2 f1 1") == "HELD teknaf 5 2"
    expect send("nasrin", "DECIDE teknaf 5 2 NEW") == "ISSUED teknaf 5 3 {second}"
  })
}

test "an office can't correct its way past a review, or change a form under a registrar's pen" {
  with_held_form(() => {
    expect send("teknaf", "CORRECT teknaf 5 1 {karim}") == "HELD teknaf 5 2"
    expect send("nasrin", "DECIDE teknaf 5 1 SAME {first}") == "ERR stale"
    expect send("nasrin", "DECIDE teknaf 5 2 REJECT") == "REJECTED teknaf 5 3"
    expect send("teknaf", "CORRECT teknaf 5 3 {parul}") == "ERR form_rejected"

    // A late copy of the correction that was accepted is still answered.
    expect send("teknaf", "CORRECT teknaf 5 1 {karim}") == "REJECTED teknaf 5 3"
  })
}

test "a merge that's delayed doesn't join a form to details that the registrar never saw" {
  with_held_form(() => {
    expect send("nasrin", "MATCHES teknaf 5") == page("END", ["ISSUED savar 17 1 {first} {rina}"])
    expect send("savar", "CORRECT savar 17 1 {rina_amended}") == "ISSUED savar 17 2 {first}"
    expect send("nasrin", "DECIDE teknaf 5 1 SAME {first}") == "ERR stale"
    expect send("nasrin", "DECIDE teknaf 5 1 SAME {first} {each(1, 3)}") == "ERR stale"

    // A registrar who has seen the new details may still merge the two, and send that again.
    merge = "DECIDE teknaf 5 1 SAME {first} 2"
    expect send("nasrin", merge) == "DUPLICATE teknaf 5 2 {first}"
    expect send("savar", "CORRECT savar 17 2 {rina}") == "HELD savar 17 3"
    expect send("nasrin", merge) == "DUPLICATE teknaf 5 2 {first}"
  })
}

test "a correction never leaves twins with one number" {
  with_held_form(() => {
    expect send("nasrin", "DECIDE teknaf 5 1 SAME {first}") == "DUPLICATE teknaf 5 2 {first}"
    expect send("savar", "CORRECT savar 17 1 {rinas_twin}") == "ERR has_duplicates"
    expect send("savar", "CORRECT savar 17 1 2027-01-03 dhaka m1 f1 1")
      == "ISSUED savar 17 2 {first}"
    expect send("teknaf", "CORRECT teknaf 5 2 {rinas_twin}") == "HELD teknaf 5 3"
  })
}

test "a correction can't quietly turn a merged form into another child's" {
  with_held_form(() => {
    expect send("nasrin", "DECIDE teknaf 5 1 SAME {first}") == "DUPLICATE teknaf 5 2 {first}"
    expect send("savar", "CORRECT savar 17 1 {karim}") == "HELD savar 17 2"
  })
}

test "two small corrections can't turn a merged form into another child's" {
  with_held_form(() => {
    expect send("nasrin", "DECIDE teknaf 5 1 SAME {first}") == "DUPLICATE teknaf 5 2 {first}"
    halfway =
      each("2026-11-20 teknaf m1 f2 1", "2027-01-03 savar - - 1", "2026-08-01 savar m1 f1 1")
    expect send("savar", "CORRECT savar 17 1 {halfway}") == "HELD savar 17 2"
    expect send("savar", "CORRECT savar 17 2 {karim}") == "HELD savar 17 3"
  })
}

test "a correction into another child's details is held, until a registrar grants the number anew" {
  with_server(() => {
    expect send("savar", "REGISTER savar 1 {rina}") == "ISSUED savar 1 1 {first}"
    expect send("savar", "CORRECT savar 1 1 {parul}") == "HELD savar 1 2"
    expect send("savar", "FIND {first}") == "HELD savar 1 2 {parul}"

    // No other form is the reason, so it's HISTORY that shows why.
    expect send("nasrin", "MATCHES savar 1") == "LIST 0 END"
    expect send("nasrin", "HISTORY savar 1") == page("END", [
      "1 {today} savar REGISTER ISSUED {first} {rina}",
      "2 {today} savar CORRECT HELD - {parul}",
    ])

    expect send("nasrin", "DECIDE savar 1 2 NEW") == "ISSUED savar 1 3 {first}"
    expect send("savar", "CORRECT savar 1 3 2020-05-06 teknaf m9 f8 1")
      == "ISSUED savar 1 4 {first}"
    expect send("savar", "CORRECT savar 1 4 {rina}") == "HELD savar 1 5"
  })
}

test "small corrections can't add up to another child, even across a restart" {
  with_server(() => {
    expect send("savar", "REGISTER savar 1 {rina}") == "ISSUED savar 1 1 {first}"
    expect send("savar", "CORRECT savar 1 1 2026-07-07 dhaka m1 f2 1") == "ISSUED savar 1 2 {first}"
    start([])
    expect send("savar", "CORRECT savar 1 2 2026-07-06 dhaka m1 f2 1") == "HELD savar 1 3"

    expect send("teknaf", "REGISTER teknaf 1 {parul}") == "ISSUED teknaf 1 1 {second}"
    expect send("teknaf", "CORRECT teknaf 1 1 2020-05-05 teknaf m8 f9 1")
      == "ISSUED teknaf 1 2 {second}"
    expect send("teknaf", "CORRECT teknaf 1 2 2020-05-05 teknaf m8 f8 1") == "HELD teknaf 1 3"
  })
}

test "a correction that changes nothing is refused, whatever the form's standing" {
  with_server(() => {
    expect send("savar", "REGISTER savar 1 {rina}") == "ISSUED savar 1 1 {first}"
    expect send("teknaf", "REGISTER teknaf 1 {rina}") == "HELD teknaf 1 1"
    expect send("savar", "CORRECT savar 1 1 {rina}") == "ERR no_change"
    expect send("savar", "FIND {first}") == "ISSUED savar 1 1 {first} {rina}"
    expect send("teknaf", "CORRECT teknaf 1 1 2027-01-03 SAVAR M1 F1 01") == "ERR no_change"
    expect send("nasrin", "DECIDE teknaf 1 1 SAME {first}") == "DUPLICATE teknaf 1 2 {first}"
    expect send("teknaf", "CORRECT teknaf 1 2 {rina}") == "ERR no_change"
    expect send("teknaf", "CORRECT teknaf 1 1 {rina}") == "ERR stale"

    // A retransmission has the form's details too, but is answered.
    for _ in 0..2 {
      expect send("savar", "CORRECT savar 1 1 2027-01-03 dhaka m1 f1 1")
        == "ISSUED savar 1 2 {first}"
    }
  })
}

// ## Reading

test "an office reads only its own forms, and a registrar reads any" {
  with_held_form(() => {
    expect send(each("savar", "nasrin"), "SHOW savar 17") == "ISSUED savar 17 1 {first} {rina}"
    expect send("savar", "SHOW savar 18") == "ERR no_such_form"
    for request in ["SHOW savar 17", "SHOW savar 18", "QUEUE", "MATCHES teknaf 5"] {
      expect send("teknaf", request) == "ERR denied"
    }
  })
}

test "a registrar finds a held form and what it resembles" {
  with_held_form(() => {
    expect send("savar", "REGISTER savar 18 {rinas_twin}") == "ISSUED savar 18 1 {second}"
    expect send("nasrin", "QUEUE") == page("END", ["HELD teknaf 5 1 {rina_by_father}"])
    expect send("nasrin", "MATCHES teknaf 5") == page("END", ["ISSUED savar 17 1 {first} {rina}"])
    expect send("nasrin", "DECIDE teknaf 5 1 SAME {first}") == "DUPLICATE teknaf 5 2 {first}"
    expect send("nasrin", "QUEUE") == "LIST 0 END"
  })
}

test "a registrar finds the forms that share a number, even once they no longer resemble its form" {
  with_held_form(() => {
    expect send("nasrin", "DECIDE teknaf 5 1 SAME {first}") == "DUPLICATE teknaf 5 2 {first}"
    expect send("savar", "CORRECT savar 17 1 {karim}") == "HELD savar 17 2"
    expect send("nasrin", "MATCHES savar 17")
      == page("END", ["DUPLICATE teknaf 5 2 {first} {rina_by_father}"])
  })
}

test "a long list comes in pages" {
  with_server(() => {
    report = "2027-01-03 savar m1 - 1"
    expect send("savar", "REGISTER savar 17 {rina}") == "ISSUED savar 17 1 {first}"
    for form in reverse 7..13 { _ = send("teknaf", "REGISTER teknaf {form} {report}") }

    lines = List.filled_by(6, i => "HELD teknaf {7 + i} 1 {report}")
    list = each("QUEUE", "MATCHES savar 17")
    expect send("nasrin", list) == page("MORE", lines[..5])
    expect send("nasrin", "{list} AFTER teknaf 11") == page("END", lines[5..])
    expect send("nasrin", "{list} AFTER teknaf 7") == page("END", lines[1..])
  })
}

// ## What has changed

test "CHANGES lists a new form once, however often it's sent" {
  with_server(() => {
    expect send("savar", "CHANGES savar") == "LIST 0 END"
    expect send("savar", "REGISTER savar 9 {rina}") == "ISSUED savar 9 1 {first}"
    for _ in 0..2 {
      expect send("teknaf", "REGISTER teknaf 1 {rina}") == "HELD teknaf 1 1"
    }

    expect send("teknaf", "CHANGES teknaf") == page("END", ["1 HELD teknaf 1 1 {rina}"])
  })
}

test "a change adds only to the count of its own form's office" {
  with_held_form(() => {
    expect send("nasrin", "DECIDE teknaf 5 1 SAME {first}") == "DUPLICATE teknaf 5 2 {first}"
    expect send("teknaf", "CHANGES teknaf AFTER 1")
      == page("END", ["2 DUPLICATE teknaf 5 2 {first} {rina_by_father}"])
    expect send("savar", "CHANGES savar AFTER 1") == "LIST 0 END"

    // Teknaf's form is merged with the one that changes here.
    expect send("savar", "CORRECT savar 17 1 {rina_amended}") == "HELD savar 17 2"
    expect send("habib", "DECIDE savar 17 2 NEW") == "ISSUED savar 17 3 {first}"
    expect send("teknaf", "CHANGES teknaf AFTER 2") == "LIST 0 END"
    expect send("nasrin", "CHANGES dhaka") == "LIST 0 END"
  })
}

test "a form that changes between pages comes again at the end, even after a power cut" {
  with_server(() => {
    expect send("savar", "REGISTER savar 9 {rina}") == "ISSUED savar 9 1 {first}"
    for form in 2..=7 { _ = send("savar", "REGISTER savar {form} {child(form)}") }

    expect send("savar", "CHANGES savar") == page("MORE", [
      "1 ISSUED savar 9 1 {first} {rina}",
      "2 ISSUED savar 2 1 {second} {child(2)}",
      "3 ISSUED savar 3 1 {third} {child(3)}",
      "4 ISSUED savar 4 1 {fourth} {child(4)}",
      "5 ISSUED savar 5 1 {fifth} {child(5)}",
    ])
    expect send("nasrin", "DECIDE savar 2 1 REJECT") == "REJECTED savar 2 2"
    power_loss()
    start([])
    expect send("savar", "CHANGES savar AFTER 5") == page("END", [
      "6 ISSUED savar 6 1 {sixth} {child(6)}",
      "7 ISSUED savar 7 1 {seventh} {child(7)}",
      "8 REJECTED savar 2 2 {child(2)}",
    ])
  })
}

test "a form is listed once, at its latest change, and retransmissions and refusals don't count" {
  with_server(() => {
    expect send("savar", "REGISTER savar 9 {rina}") == "ISSUED savar 9 1 {first}"
    power_loss()
    start([])
    expect send("savar", "CORRECT savar 9 1 2027-01-02 Savar M1 f1 1") == "ISSUED savar 9 2 {first}"
    expect send("habib", "DECIDE savar 9 2 NEW") == "ISSUED savar 9 3 {first}"
    expect send("savar", "REGISTER savar 9 {rina}") == "ISSUED savar 9 3 {first}"
    expect send("savar", "CORRECT savar 9 1 {rina}") == "ERR stale"
    expect send(each("savar", "nasrin"), "CHANGES savar AFTER 1")
      == page("END", ["3 ISSUED savar 9 3 {first} 2027-01-02 savar m1 f1 1"])
  })
}

test "CHANGES reports a malformed part, then a denial, then a mark that's out of step" {
  with_held_form(() => {
    expect send("teknaf", "CHANGES savar AFTER -1") == "ERR bad_mark"
    expect send("savar", "CHANGES savar AFTER -1") == "ERR bad_mark"
    expect send("savar", "CHANGES savar 3") == "ERR bad_request"
    expect send("savar", "CHANGES savar AFTER 1") == "LIST 0 END"
    for mark in ["2", "9".repeat(30)] {
      expect send("teknaf", "CHANGES savar AFTER {mark}") == "ERR denied"
      expect send("savar", "CHANGES savar AFTER {mark}") == "ERR no_such_mark"
    }
  })
}

// ## A form's past

test "HISTORY shows each accepted change once, with its sender and how it left the form" {
  with_held_form(() => {
    expect send("teknaf", "REGISTER teknaf 5 {rina_by_father}") == "HELD teknaf 5 1"
    expect send("nasrin", "DECIDE teknaf 5 1 SAME {first}") == "DUPLICATE teknaf 5 2 {first}"
    power_loss()
    start([])
    expect send("savar", "CORRECT savar 17 1 2027-01-02 Savar M1 f1 1") == "HELD savar 17 2"
    expect send("habib", "DECIDE savar 17 2 NEW") == "ISSUED savar 17 3 {first}"
    expect send("savar", "REGISTER savar 17 {rina}") == "ISSUED savar 17 3 {first}"
    expect send("savar", "CORRECT savar 17 1 {rina}") == "ERR stale"

    expect send("savar", "HISTORY savar 17") == page("END", [
      "1 {today} savar REGISTER ISSUED {first} {rina}",
      "2 {today} savar CORRECT HELD - 2027-01-02 savar m1 f1 1",
      "3 {today} habib NEW ISSUED {first}",
    ])
    expect send("nasrin", "HISTORY teknaf 5") == page("END", [
      "1 {today} teknaf REGISTER HELD - {rina_by_father}",
      "2 {today} nasrin SAME DUPLICATE {first}",
    ])
  })
}

test "HISTORY starts after the given revision, however large that is" {
  with_rejected_form(() => {
    power_loss()
    start([])
    expect send("savar", "HISTORY savar 1 AFTER 1")
      == page("END", ["2 {today} nasrin REJECT REJECTED -"])
    for revision in ["2", "7", "9".repeat(30)] {
      expect send("savar", "HISTORY savar 1 AFTER {revision}") == "LIST 0 END"
    }
  })
}

test "HISTORY reports a malformed part, then a denial, then a form that was never filed" {
  with_held_form(() => {
    expect send(each("savar", "teknaf"), "HISTORY savar 17 AFTER x") == "ERR bad_revision"
    expect send("teknaf", "HISTORY savar 99") == "ERR denied"
    expect send("savar", "HISTORY savar 99") == "ERR no_such_form"
  })
}

test "a line of history keeps the day in Bangladesh when it was first accepted" {
  with_server(() => {
    move_clock(8h)  // It's 23:00 there.
    expect send("savar", "REGISTER savar 1 {rina}") == "ISSUED savar 1 1 {first}"
    move_clock(1h)
    expect send("savar", "REGISTER savar 1 {rina}") == "ISSUED savar 1 1 {first}"
    expect send("nasrin", "DECIDE savar 1 1 REJECT") == "REJECTED savar 1 2"
    expect send("savar", "HISTORY savar 1") == page("END", [
      "1 {today} savar REGISTER ISSUED {first} {rina}",
      "2 {tomorrow} nasrin REJECT REJECTED -",
    ])
  })
}

test "a long history comes in pages" {
  with_server(() => {
    for form in 1..=2 { _ = send("savar", "REGISTER savar {form} {child(form + 9)}") }

    details = List.filled_by(6, i => "2026-12-01 ward-{i} m10 f10 1")
    for i, corrected in details { _ = send("savar", "CORRECT savar 1 {i + 1} {corrected}") }

    lines = List.filled_by(6, i => "{i + 2} {today} savar CORRECT ISSUED {first} {details[i]}")
    expect send("savar", "HISTORY savar 1 AFTER 1") == page("MORE", lines[..5])
    expect send("savar", "HISTORY savar 1 AFTER 2") == page("END", lines[1..])
    expect send("savar", "HISTORY savar 1 AFTER 6") == page("END", lines[5..])
  })
}

test "a correction that brings an issued form closer to a rejected one isn't held, but is shown" {
  with_server(() => {
    distant = "2026-08-01 dhaka m1 f7 1"
    expect send("savar", "REGISTER savar 1 {distant}") == "ISSUED savar 1 1 {first}"
    expect send("savar", "REGISTER savar 2 {rina}") == "HELD savar 2 1"
    expect send("nasrin", "DECIDE savar 2 1 REJECT") == "REJECTED savar 2 2"
    expect send("savar", "CORRECT savar 1 1 {rina}") == "ISSUED savar 1 2 {first}"
    expect send("nasrin", "HISTORY savar 1") == page("END", [
      "1 {today} savar REGISTER ISSUED {first} {distant}",
      "2 {today} savar CORRECT ISSUED {first} {rina}",
    ])
  })
}

// ## Finding a form by its number

test "FIND gives the form that was issued a number, and says so if none was" {
  with_server(() => {
    expect send("nasrin", "FIND {first}") == "ERR no_such_number"
    expect send("savar", "REGISTER savar 9 {rina}") == "ISSUED savar 9 1 {first}"
    expect send("savar", "REGISTER savar 10 {rinas_twin}") == "ISSUED savar 10 1 {second}"
    expect send("savar", "FIND {first}") == "ISSUED savar 9 1 {first} {rina}"
    expect send("savar", "FIND {second}") == "ISSUED savar 10 1 {second} {rinas_twin}"
    expect send("nasrin", "FIND {third}") == "ERR no_such_number"
  })
}

test "FIND isn't changed by a second report, whether that's held or merged" {
  with_held_form(() => {
    expect send("nasrin", "FIND {second}") == "ERR no_such_number"
    expect send("nasrin", "DECIDE teknaf 5 1 SAME {first}") == "DUPLICATE teknaf 5 2 {first}"
    expect send("nasrin", "FIND {first}") == "ISSUED savar 17 1 {first} {rina}"
  })
}

test "FIND gives the number that replaced a merged form's own" {
  with_server(() => {
    misdated = "2026-01-03 savar m1 f1 2"
    expect send("savar", "REGISTER savar 10 {rinas_twin}") == "ISSUED savar 10 1 {first}"
    expect send("savar", "REGISTER savar 11 {misdated}") == "ISSUED savar 11 1 {second}"
    expect send("nasrin", "DECIDE savar 11 1 SAME {first}") == "DUPLICATE savar 11 2 {first}"
    expect send("savar", "FIND {second}") == "DUPLICATE savar 11 2 {first} {misdated}"
    expect send("savar", "FIND {first}") == "ISSUED savar 10 1 {first} {rinas_twin}"
  })
}

test "FIND follows a form that's held and then issued again, even after a power cut" {
  with_held_form(() => {
    corrected = "2027-01-02 savar m1 f1 1"
    expect send("nasrin", "DECIDE teknaf 5 1 SAME {first}") == "DUPLICATE teknaf 5 2 {first}"
    expect send("savar", "CORRECT savar 17 1 {corrected}") == "HELD savar 17 2"
    expect send("savar", "FIND {first}") == "HELD savar 17 2 {corrected}"
    expect send("nasrin", "DECIDE savar 17 2 NEW") == "ISSUED savar 17 3 {first}"
    power_loss()
    start([])
    expect send("habib", "FIND {first}") == "ISSUED savar 17 3 {first} {corrected}"
  })
}

test "FIND gives a rejected form, and doesn't add to its office's count" {
  with_rejected_form(() => {
    expect send("savar", "FIND {first}") == "REJECTED savar 1 2 {rina}"
    expect send("savar", "CHANGES savar") == page("END", ["2 REJECTED savar 1 2 {rina}"])
    expect send("savar", "CHANGES savar AFTER 3") == "ERR no_such_mark"
  })
}

test "FIND takes one whole number with the right check digit" {
  with_held_form(() => {
    expect send("savar", "FIND {mistyped}") == "ERR bad_number"
    expect send("savar", "FIND {first.first_bytes(10)}") == "ERR bad_number"
    expect send("savar", "FIND") == "ERR bad_request"
    expect send("savar", "FIND {first} 1") == "ERR bad_request"
  })
}

test "an office can't find another's form, even one that its own is merged with" {
  with_held_form(() => {
    expect send("teknaf", "FIND {first}") == "ERR denied"
    expect send("nasrin", "DECIDE teknaf 5 1 SAME {first}") == "DUPLICATE teknaf 5 2 {first}"
    expect send("teknaf", "FIND {first}") == "ERR denied"
    expect send("teknaf", "FIND {second}") == "ERR no_such_number"
    expect send("stranger", "FIND {each(first, second)}") == "ERR denied"
  })
}

// ## Data from before there were marks

// The build of commit 66e06f6 saved this. Savar filed Rina's birth as form 10, and then as form 2,
// which Nasrin rejected. Teknaf filed it as form 5, Nasrin merged that, and Teknaf corrected it.
const unmarked_data = embed "../test/unmarked_data/"

fn start_on_old_data() {
  start(["DATA_THERE=1", "--listen", "127.0.0.1:8090", "--data", "."])
}

test "older forms get their marks once, in order of form number, whatever fails meanwhile" {
  with_server(files: unmarked_data, () => {
    send_sigterm()
    simulate(() => start_on_old_data())

    issued = "3 ISSUED savar 10 1 {first} {rina}"
    expect send("savar", "CHANGES savar") == page("END", ["2 REJECTED savar 2 2 {rina}", issued])
    expect send("teknaf", "CHANGES teknaf")
      == page("END", ["3 HELD teknaf 5 3 2027-01-03 dhaka m1 - 1"])
    expect send("savar", "REGISTER savar 2 {rina}") == "REJECTED savar 2 2"
    expect send("nasrin", "DECIDE savar 2 2 NEW") == "ERR already_issued"
    expect send("nasrin", "DECIDE savar 2 2 SAME {first}") == "DUPLICATE savar 2 3 {first}"

    power_loss()
    start_on_old_data()
    expect send("savar", "CHANGES savar AFTER 2")
      == page("END", [issued, "4 DUPLICATE savar 2 3 {first} {rina}"])
    expect send("savar", "HISTORY savar 2") == page("END", [
      "1 - savar REGISTER - - {rina}",
      "2 - nasrin REJECT REJECTED -",
      "3 {today} nasrin SAME DUPLICATE {first}",
    ])
    expect send("teknaf", "HISTORY teknaf 5") == page("END", [
      "1 - teknaf REGISTER - - {rina}",
      "2 - nasrin SAME DUPLICATE {first}",
      "3 - teknaf CORRECT - - 2027-01-03 dhaka m1 - 1",
    ])
  })
}

test "a desk whose forms have their marks starts even if its disk is full" {
  with_server(files: unmarked_data, () => {
    start_on_old_data()
    send_sigterm()
    set_disk_fault(:full)
    start_on_old_data()
    expect send("savar", "CHANGES savar AFTER 2")
      == page("END", ["3 ISSUED savar 10 1 {first} {rina}"])
  })
}

test "a desk that can't save older forms' marks answers nobody until it can" {
  with_server(files: unmarked_data, () => {
    send_sigterm()
    since = checkpoint()
    set_disk_fault(:full)
    start_on_old_data()
    expect since.exit_codes() == [1] and send("savar", "CHANGES savar", link: 1) == ""
    set_disk_fault(:ok)
    start_on_old_data()
    expect send("savar", "CHANGES savar AFTER 2")
      == page("END", ["3 ISSUED savar 10 1 {first} {rina}"])
  })
}

// ## Data from before corrections and decisions were checked as they are now

// The build of commit 68aded7 saved this, having accepted the requests below in this order. Each is
// given with its sender, and with the standing that its form had in the end.
const unchecked_data = embed "../test/unchecked_data/"

const unchecked_requests: List<(Text, Text, Text)> = [
  ("savar", "REGISTER savar 1 {rina}", "ISSUED savar 1 2 {first}"),
  ("savar", "CORRECT savar 1 1 {rina}", "ISSUED savar 1 2 {first}"),
  ("teknaf", "REGISTER teknaf 1 {rina}", "ISSUED teknaf 1 2 {second}"),
  ("nasrin", "DECIDE teknaf 1 1 NEW", "ISSUED teknaf 1 2 {second}"),
  ("savar", "REGISTER savar 2 2019-02-02 dhaka m5 f5 1", "ISSUED savar 2 2 {third}"),
  ("savar", "CORRECT savar 2 1 {parul}", "ISSUED savar 2 2 {third}"),
  ("teknaf", "REGISTER teknaf 2 {karim}", "DUPLICATE teknaf 2 4 {second}"),
  ("nasrin", "DECIDE teknaf 2 1 REJECT", "DUPLICATE teknaf 2 4 {second}"),
  ("teknaf", "CORRECT teknaf 2 2 2026-12-01 savar m3 f3 1", "DUPLICATE teknaf 2 4 {second}"),
  ("nasrin", "DECIDE teknaf 2 3 SAME {second} 2", "DUPLICATE teknaf 2 4 {second}"),
]

test "older requests that would now be held or refused are still answered, and their forms stand" {
  with_server(files: unchecked_data, () => {
    start_on_old_data()
    for (caller, request, standing) in unchecked_requests {
      expect send(caller, request) == standing
    }

    expect send("nasrin", "QUEUE") == "LIST 0 END"
    expect send("nasrin", "DECIDE {each("savar", "teknaf")} 1 2 NEW") == "ERR already_issued"
  })
}

test "an older form's number counts as granted for the details that it has on upgrading" {
  with_server(files: unchecked_data, () => {
    start_on_old_data()
    expect send("savar", "CORRECT savar 2 2 2020-05-06 teknaf m9 f9 1")
      == "ISSUED savar 2 3 {third}"
    power_loss()
    start_on_old_data()

    // These are the details that it was filed with, and some that resemble only its latest.
    correction = each("2019-02-02 dhaka m5 f5 1", "2020-11-02 teknaf m9 f9 1")
    expect send("savar", "CORRECT savar 2 3 {correction}") == "HELD savar 2 4"
  })
}

// ## Any requests, from anyone

test "every reply is the one that the model gives, across a restart" (
  steps: [DeskStep; 96],
  restart_at: u8,
) {
  exchanges = model.exchanges(steps)
  with_server(() => {
    for at, expected in exchanges {
      if at == Int(restart_at) % exchanges.size {
        power_loss()
        start([])
      }

      expect (expected.request, send(expected.sender.name, expected.request))
        == (expected.request, expected.reply)
    }
  })
}

// ## Faults

// This runs many times, with a crash, a power loss, a full disk or a failed sync at each write.
test "whatever fails, a reply stays true, and a form that's sent again has one number" {
  with_server(() => {
    requests = [
      "REGISTER savar 17 {rina}",
      "REGISTER savar 17 {rina}",
      "REGISTER savar 18 {rinas_twin}",
    ]
    replies = simulate(() => tasks.map_index(3, i => send("savar", requests[i], link: i)))

    // A form that was lost would now find that this one has taken its number.
    other = send("teknaf", "REGISTER teknaf 1 {karim}")
    power_loss()
    start([])

    retries = requests.map(request => send("savar", request, link: 9))
    for i, reply in replies { expect reply is "" | "ERR try_again" or reply == retries[i] }

    expect retries[0] == retries[1]
    numbers = [other, retries[0], retries[2]].map(reply => Text(reply.last_bytes(11)))
    expect numbers.sorted() == [first, second, third]
  })
}

test "whatever fails, a decision and a correction are each made once" {
  with_held_form(() => {
    decision = "DECIDE teknaf 5 1 NEW"
    correction = "CORRECT savar 17 1 {rina_amended}"
    (decided, corrected) =
      simulate(() => tasks.all(() => send("nasrin", decision), () => send("savar", correction)))
    power_loss()
    start([])

    if decided is not ("" | "ERR try_again") {
      expect send("habib", "SHOW teknaf 5") == "{decided} {rina_by_father}"
    }

    if corrected is not ("" | "ERR try_again") {
      expect send("habib", "SHOW savar 17") == "{corrected} {rina_amended}"
    }

    expect send("nasrin", decision, link: 1) == "ISSUED teknaf 5 2 {second}"
    expect send("savar", correction, link: 1) == "ISSUED savar 17 2 {first}"
  })
}

test "whatever fails, a number that has led to a form goes on leading to it" {
  with_server(() => {
    (_, found) = simulate(
      () => tasks.all(
        () => send("savar", "REGISTER savar 17 {rina}"),
        () => List.filled_by(2, link => send("nasrin", "FIND {first}", link)),
      )
    )
    power_loss()
    start([])

    // If the form that was found had been lost, this one would now take its number.
    expect send("teknaf", "REGISTER teknaf 1 {karim}").starts_with("ISSUED")
    for reply in found {
      expect reply is "" | "ERR no_such_number" or reply == send("habib", "FIND {first}")
    }
  })
}

// What Savar knows of its forms from CHANGES: the last mark that it received, and each form's line.
type LocalCopy { mark: Int = 0, forms: Map<Text, Text> = Map() }

// Asks for the next page, and returns whether it came and said END.
fn LocalCopy.read_page(edit self, link: Int) -> Bool {
  lines = send("savar", "CHANGES savar AFTER {@mark}", link).lines()
  heading = lines.first() else return false
  expect heading.starts_with("LIST ")
  for line in lines[1..] {
    [mark, _, _, form, ..] = line.words().list()[..] else panic("it's a form's line")
    @mark = mark.to_int() else panic("it begins with a mark")
    @forms[form] = line.trim_prefix("{mark} ")
  }

  heading.ends_with("END")
}

test "whatever fails while its forms change, an office that catches up has them as they stand" {
  with_server(() => {
    for form in 2..=7 { _ = send("savar", "REGISTER savar {form} {child(form)}") }

    decision = "DECIDE savar 2 1 REJECT"
    correction = "CORRECT savar 3 1 {rina}"
    var local = LocalCopy {}
    _ = simulate(
      () => tasks.all(
        () => {
          for link in 1..=2 { _ = local.read_page(link) }
        },
        () => send("nasrin", decision),
        () => send("savar", correction),
      )
    )
    power_loss()
    start([])

    // If a mark that Savar was told had been lost, this form would now take it and be missed.
    _ = send("savar", "REGISTER savar 8 {child(8)}", link: 3)
    _ = send("nasrin", decision, link: 3)
    _ = send("savar", correction, link: 3)
    expect local.read_page(3) or local.read_page(3)
    expect local.mark == 9 and local.forms.size == 7
    for form, line in local.forms { expect send("habib", "SHOW savar {form}") == line }

    for form in 2..=3 {
      expect send("habib", "HISTORY savar {form}").starts_with("LIST 2 END")
    }
  })
}

// ## What an office can find out

// Returns all that Teknaf is told as it pries, once these requests have been accepted.
fn told_to_teknaf(hidden: [(Text, Text)]) -> List<Text> {
  var told = List<Text>()
  with_server(() => {
    for (caller, request) in hidden { expect not send(caller, request).starts_with("ERR") }

    for form in [17, 18, 40] {
      for request in [
        "SHOW savar {form}",
        "MATCHES savar {form}",
        "REGISTER savar {form} {rina}",
        "CORRECT savar {form} 1 {rina}",
        "DECIDE savar {form} 1 SAME {first}",
        "SHOW teknaf {form}",
        "CORRECT teknaf {form} 1 {rina}",
        "REGISTER teknaf {form} {if form == 17 { karim } else { rina }}",
        "CORRECT teknaf {form} 1 {rina_amended}",
        "SHOW teknaf {form}",
        "MATCHES teknaf {form}",
        "QUEUE",
        "CHANGES savar",
        "CHANGES savar AFTER 2",
        "CHANGES teknaf",
        "CHANGES teknaf AFTER 2",
        "HISTORY savar {form}",
        "HISTORY teknaf {form}",
        "FIND {first}",
        "FIND {second}",
        "FIND {third}",
      ] {
        told.push(send("teknaf", request))
      }
    }
  })

  told
}

// In each of these, one number has been issued, and some form resembles Rina's and none Karim's.
test "an office learns that a birth was reported, but not by whom, how often or with what details" {
  filed = ("savar", "REGISTER savar 17 {rina}")
  again = ("savar", "REGISTER savar 18 {rina}")
  hidden: List<(Text, Text)> = each(
    [("savar", "REGISTER savar 40 2026-09-09 dhaka m1 f7 1")],
    [("savar", "REGISTER savar 18 2027-01-03 savar - - 1")],
    [("savar", "REGISTER savar 17 {karim}"), ("savar", "CORRECT savar 17 1 {rina}")],
    [filed, again],
    [filed, again, ("nasrin", "DECIDE savar 18 1 SAME {first}")],
    [filed, again, ("nasrin", "DECIDE savar 17 1 REJECT")],
    [filed, ("nasrin", "DECIDE savar 17 1 REJECT")],
  )
  told = told_to_teknaf([filed])
  expect told.has("ISSUED teknaf 17 1 {second}") and told.has("HELD teknaf 18 1")
  expect told_to_teknaf(hidden) == told
}
