// What an office can find out about other offices' forms.
import server/scenarios
import ./helpers { first, karim, rina, rina_amended, second, send, third, with_server }

with scenarios

// Returns all that Teknaf is told as it pries, once these requests have been accepted.
fn told_to_teknaf(hidden: [(Text, Text)]) -> List<Text> {
  var told = List<Text>()
  with_server(() => {
    for (caller, request) in hidden { expect not send(caller, request).starts_with("ERR") }

    for form in [17, 18, 40] {
      for request in [
        "SHOW savar {form}",
        "MATCHES savar {form}",
        "REGISTER savar {form} {rina}",
        "CORRECT savar {form} 1 {rina}",
        "DECIDE savar {form} 1 SAME {first}",
        "SHOW teknaf {form}",
        "CORRECT teknaf {form} 1 {rina}",
        "REGISTER teknaf {form} {if form == 17 { karim } else { rina }}",
        "CORRECT teknaf {form} 1 {rina_amended}",
        "SHOW teknaf {form}",
        "MATCHES teknaf {form}",
        "QUEUE",
        "CHANGES savar",
        "CHANGES savar AFTER 2",
        "CHANGES teknaf",
        "CHANGES teknaf AFTER 2",
        "HISTORY savar {form}",
        "HISTORY teknaf {form}",
        "FIND {first}",
        "FIND {second}",
        "FIND {third}",
      ] {
        told.push(send("teknaf", request))
      }
    }
  })

  told
}

// In each of these, one number has been issued, and some form resembles Rina's and none Karim's.
test "an office learns that a birth was reported, but not by whom, how often or with what details" {
  filed = ("savar", "REGISTER savar 17 {rina}")
  again = ("savar", "REGISTER savar 18 {rina}")
  hidden: List<(Text, Text)> = each(
    [("savar", "REGISTER savar 40 2026-09-09 dhaka m1 f7 1")],
    [("savar", "REGISTER savar 18 2027-01-03 savar - - 1")],
    [("savar", "REGISTER savar 17 {karim}"), ("savar", "CORRECT savar 17 1 {rina}")],
    [filed, again],
    [filed, again, ("nasrin", "DECIDE savar 18 1 SAME {first}")],
    [filed, again, ("nasrin", "DECIDE savar 17 1 REJECT")],
    [filed, ("nasrin", "DECIDE savar 17 1 REJECT")],
  )
  told = told_to_teknaf([filed])
  expect told.has("ISSUED teknaf 17 1 {second}") and told.has("HELD teknaf 18 1")
  expect told_to_teknaf(hidden) == told
}
