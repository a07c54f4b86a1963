// QUEUE and MATCHES, the lists that a registrar works from.
import server/scenarios
import ./helpers {
  first, karim, page, rina, rina_by_father, rinas_twin, second, send, with_held_form, with_server,
}

with scenarios

test "a registrar finds a held form and what it resembles" {
  with_held_form(() => {
    expect send("savar", "REGISTER savar 18 {rinas_twin}") == "ISSUED savar 18 1 {second}"
    expect send("nasrin", "QUEUE") == page("END", ["HELD teknaf 5 1 {rina_by_father}"])
    expect send("nasrin", "MATCHES teknaf 5") == page("END", ["ISSUED savar 17 1 {first} {rina}"])
    expect send("nasrin", "DECIDE teknaf 5 1 SAME {first}") == "DUPLICATE teknaf 5 2 {first}"
    expect send("nasrin", "QUEUE") == "LIST 0 END"
  })
}

test "a registrar finds the forms that share a number, even once they no longer resemble its form" {
  with_held_form(() => {
    expect send("nasrin", "DECIDE teknaf 5 1 SAME {first}") == "DUPLICATE teknaf 5 2 {first}"
    expect send("savar", "CORRECT savar 17 1 {karim}") == "HELD savar 17 2"
    expect send("nasrin", "MATCHES savar 17")
      == page("END", ["DUPLICATE teknaf 5 2 {first} {rina_by_father}"])
  })
}

test "a long list comes in pages" {
  with_server(() => {
    report = "2027-01-03 savar m1 - 1"
    expect send("savar", "REGISTER savar 17 {rina}") == "ISSUED savar 17 1 {first}"
    for form in reverse 7..13 { _ = send("teknaf", "REGISTER teknaf {form} {report}") }

    lines = List.filled_by(6, i => "HELD teknaf {7 + i} 1 {report}")
    list = each("QUEUE", "MATCHES savar 17")
    expect send("nasrin", list) == page("MORE", lines[..5])
    expect send("nasrin", "{list} AFTER teknaf 11") == page("END", lines[5..])
    expect send("nasrin", "{list} AFTER teknaf 7") == page("END", lines[1..])
  })
}
