// What the scenes share. A scene runs the real main on a simulated network, disk and clock.
import server/scenarios { udp_connect_to, write_bytes }
import ../main

// The details of three births that share no parent or date, and of the first one's twin.
pub const rina = "2027-01-03 savar m1 f1 1"
pub const rinas_twin = "2027-01-03 savar m1 f1 2"
pub const karim = "2026-11-20 teknaf m2 f2 1"
pub const parul = "2020-05-05 teknaf m9 f9 1"

// Each of these resembles Rina's, but they don't resemble each other.
pub const rina_by_father = "2027-01-03 savar - f1 1"
pub const rina_amended = "2027-01-03 savar m1 f2 1"

// The details of births that have nothing in common, for `n` from 2 on.
pub fn child(n: Int) -> Text { "2026-12-01 savar m{n} f{n} 1" }

// The numbers that a new desk issues.
pub const first = "10000000016"
pub const second = "10000000027"
pub const third = "10000000034"
pub const fourth = "10000000042"
pub const fifth = "10000000050"
pub const sixth = "10000000069"
pub const seventh = "10000000075"

// The first number, with its last two digits swapped.
pub const mistyped = "10000000061"

// A scene begins on this day, at 15:00 in Bangladesh.
pub const today = "2027-03-01"
pub const tomorrow = "2027-03-02"

pub fn token(name: Str) -> Text { "{name}-0123456789abcdef" }

// Savar and Teknaf are offices, and Nasrin and Habib are registrars.
pub fn with_server(files: [(Str, [u8])] = [], scenario: fn()) {
  settings: List<Text> = [
    "OFFICES=savar:{token("savar")},teknaf:{token("teknaf")}",
    "REGISTRARS=nasrin:{token("nasrin")},habib:{token("habib")}",
    "--listen",
    "127.0.0.1:8090",
    "--data",
    "data",
  ]
  scenarios.run(main.main, settings: settings, files: files, scenario)
}

// Sends a datagram from the named link, and returns the reply, which is empty if there's none.
pub fn exchange(link: Str, datagram: [u8]) -> Text {
  udp_connect_to(link, 8090)
  write_bytes(link, datagram, 10s).bytes().utf8_lossy()
}

// Sends a request with the caller's token, and returns the reply without its tag.
pub fn send(caller: Str, request: Str, link: Int = 0) -> Text {
  exchange("{caller}-{link}", "t {token(caller)} {request}").trim_prefix("t ").trim_end()
}

// The reply to a request for a list that isn't empty. `ending` is END or MORE.
pub fn page(ending: Str, lines: [Text]) -> Text { "LIST {lines.size} {ending}\n{lines.join("\n")}" }

// Savar's form 17 has the first number, and Teknaf's form 5 is held as a second report of it.
pub fn with_held_form(scenario: fn()) {
  with_server(() => {
    expect send("savar", "REGISTER savar 17 {rina}") == "ISSUED savar 17 1 {first}"
    expect send("teknaf", "REGISTER teknaf 5 {rina_by_father}") == "HELD teknaf 5 1"
    scenario()
  })
}

// Savar's form 1 had the first number, and has been rejected.
pub fn with_rejected_form(scenario: fn()) {
  with_server(() => {
    expect send("savar", "REGISTER savar 1 {rina}") == "ISSUED savar 1 1 {first}"
    expect send("nasrin", "DECIDE savar 1 1 REJECT") == "REJECTED savar 1 2"
    scenario()
  })
}
