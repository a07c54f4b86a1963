// These tests run the real main on a simulated network, disk and clock.
import tasks
import server/scenarios {
  checkpoint, kill, power_loss, send_sigterm, set_disk_fault, start, udp_connect_to, wait,
  write_bytes,
}

with scenarios

// The details of two births that have nothing in common, and of the first one's twin.
const rina = "2027-01-03 savar m1 f1 1"
const rinas_twin = "2027-01-03 savar m1 f1 2"
const karim = "2026-11-20 teknaf m2 f2 1"

// The numbers that a new desk issues.
const first = "10000000016"
const second = "10000000027"

fn with_server(scenario: fn()) {
  scenarios.run(main, settings: ["--listen", "127.0.0.1:8090", "--data", "data"], scenario)
}

// Sends a datagram from the named link, and returns the reply, which is empty if there's none.
fn exchange(link: Str, datagram: [u8]) -> Text {
  udp_connect_to(link, 8090)
  write_bytes(link, datagram, 10s).bytes().utf8_lossy()
}

// The same for a request, whose tag it adds and removes.
fn send(link: Str, request: Str) -> Text {
  exchange(link, "t {request}").trim_prefix("t ").trim_end()
}

test "a retransmission gets the same number, even after a restart" {
  with_server(() => {
    for _ in 0..2 {
      expect send("savar", "REGISTER savar 17 {rina}") == "ISSUED savar 17 {first}"
    }

    match each("kill", "power", "term") {
      "kill" => kill()
      "power" => power_loss()
      else => send_sigterm()
    }

    start([])
    expect send("savar", "REGISTER savar 17 {rina}") == "ISSUED savar 17 {first}"
    expect send("savar", "REGISTER savar 18 {karim}") == "ISSUED savar 18 {second}"
  })
}

test "copies of a form that arrive together get one number" {
  with_server(() => {
    replies = simulate(only: [], () => {
      tasks.map_index(3, i => send("link-{i}", "REGISTER savar 17 {rina}"))
    })

    for reply in replies { expect reply == "ISSUED savar 17 {first}" }

    expect send("savar", "REGISTER savar 18 {rinas_twin}") == "ISSUED savar 18 {second}"
  })
}

test "a form's number can't be used for other details, but their spelling may differ" {
  with_server(() => {
    expect send("savar", "REGISTER savar 17 {rina}") == "ISSUED savar 17 {first}"
    expect send("savar", "REGISTER savar 17 {rinas_twin}") == "ERR form_in_use"
    expect send("savar", "REGISTER  Savar 017 2027-01-03 SAVAR M1 F1 01\r\n")
      == "ISSUED savar 17 {first}"
  })
}

test "a reply has its request's tag, and other datagrams get none" {
  with_server(() => {
    expect exchange("savar", "a-41 REGISTER savar") == "a-41 ERR bad_request\n"
    expect exchange("savar", "a-41 ERR bad_request\n") == ""
    expect exchange("savar", [0xff, 0, 1]) == ""
    expect exchange("savar", "t REGISTER savar 17 {rina}".pad_end(1201)) == ""
  })
}

test "a form that can't be saved gets no number until it can" {
  with_server(() => {
    set_disk_fault(:full)
    expect send("savar", "REGISTER savar 17 {rina}") == "ERR try_again"
    set_disk_fault(:ok)
    expect send("savar", "REGISTER savar 17 {rina}") == "ISSUED savar 17 {first}"
  })
}

test "a shutdown answers a request that has begun" {
  with_server(() => {
    since = checkpoint()
    set_disk_fault(:slow(1s))
    (reply, _) = tasks.all(
      () => send("savar", "REGISTER savar 17 {rina}"),
      () => {
        wait(100ms)
        send_sigterm()
      },
    )
    expect reply == "ISSUED savar 17 {first}"
    expect since.exit_codes() == [0]
  })
}
