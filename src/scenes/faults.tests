// Crashes, power cuts and a bad disk.
import tasks
import server/scenarios { power_loss, set_disk_fault, start }
import ./helpers {
  child, first, karim, rina, rina_amended, rina_by_father, rinas_twin, second, send, third,
  with_held_form, with_server,
}

with scenarios

test "a form that can't be saved gets no number until it can" {
  with_server(() => {
    set_disk_fault(:full)
    expect send("savar", "REGISTER savar 17 {rina}") == "ERR try_again"
    set_disk_fault(:ok)
    expect send("savar", "REGISTER savar 17 {rina}") == "ISSUED savar 17 1 {first}"
  })
}

// This runs many times, with a crash, a power loss, a full disk or a failed sync at each write.
test "whatever fails, a reply stays true, and a form that's sent again has one number" {
  with_server(() => {
    requests = [
      "REGISTER savar 17 {rina}",
      "REGISTER savar 17 {rina}",
      "REGISTER savar 18 {rinas_twin}",
    ]
    replies = simulate(() => tasks.map_index(3, i => send("savar", requests[i], link: i)))

    // A form that was lost would now find that this one has taken its number.
    other = send("teknaf", "REGISTER teknaf 1 {karim}")
    power_loss()
    start([])

    retries = requests.map(request => send("savar", request, link: 9))
    for i, reply in replies { expect reply is "" | "ERR try_again" or reply == retries[i] }

    expect retries[0] == retries[1]
    numbers = [other, retries[0], retries[2]].map(reply => Text(reply.last_bytes(11)))
    expect numbers.sorted() == [first, second, third]
  })
}

test "whatever fails, a decision and a correction are each made once" {
  with_held_form(() => {
    decision = "DECIDE teknaf 5 1 NEW"
    correction = "CORRECT savar 17 1 {rina_amended}"
    (decided, corrected) =
      simulate(() => tasks.all(() => send("nasrin", decision), () => send("savar", correction)))
    power_loss()
    start([])

    if decided is not ("" | "ERR try_again") {
      expect send("habib", "SHOW teknaf 5") == "{decided} {rina_by_father}"
    }

    if corrected is not ("" | "ERR try_again") {
      expect send("habib", "SHOW savar 17") == "{corrected} {rina_amended}"
    }

    expect send("nasrin", decision, link: 1) == "ISSUED teknaf 5 2 {second}"
    expect send("savar", correction, link: 1) == "ISSUED savar 17 2 {first}"
  })
}

test "whatever fails, a number that has led to a form goes on leading to it" {
  with_server(() => {
    (_, found) = simulate(
      () => tasks.all(
        () => send("savar", "REGISTER savar 17 {rina}"),
        () => List.filled_by(2, link => send("nasrin", "FIND {first}", link)),
      )
    )
    power_loss()
    start([])

    // If the form that was found had been lost, this one would now take its number.
    expect send("teknaf", "REGISTER teknaf 1 {karim}").starts_with("ISSUED")
    for reply in found {
      expect reply is "" | "ERR no_such_number" or reply == send("habib", "FIND {first}")
    }
  })
}

// What Savar knows of its forms from CHANGES: the last mark that it received, and each form's line.
type LocalCopy { mark: Int = 0, forms: Map<Text, Text> = Map() }

// Asks for the next page, and returns whether it came and said END.
fn LocalCopy.read_page(edit self, link: Int) -> Bool {
  lines = send("savar", "CHANGES savar AFTER {@mark}", link).lines()
  heading = lines.first() else return false
  expect heading.starts_with("LIST ")
  for line in lines[1..] {
    [mark, _, _, form, ..] = line.words().list()[..] else panic("it's a form's line")
    @mark = mark.to_int() else panic("it begins with a mark")
    @forms[form] = line.trim_prefix("{mark} ")
  }

  heading.ends_with("END")
}

test "whatever fails while its forms change, an office that catches up has them as they stand" {
  with_server(() => {
    for form in 2..=7 { _ = send("savar", "REGISTER savar {form} {child(form)}") }

    decision = "DECIDE savar 2 1 REJECT"
    correction = "CORRECT savar 3 1 {rina}"
    var local = LocalCopy {}
    _ = simulate(
      () => tasks.all(
        () => {
          for link in 1..=2 { _ = local.read_page(link) }
        },
        () => send("nasrin", decision),
        () => send("savar", correction),
      )
    )
    power_loss()
    start([])

    // If a mark that Savar was told had been lost, this form would now take it and be missed.
    _ = send("savar", "REGISTER savar 8 {child(8)}", link: 3)
    _ = send("nasrin", decision, link: 3)
    _ = send("savar", correction, link: 3)
    expect local.read_page(3) or local.read_page(3)
    expect local.mark == 9 and local.forms.size == 7
    for form, line in local.forms { expect send("habib", "SHOW savar {form}") == line }

    for form in 2..=3 {
      expect send("habib", "HISTORY savar {form}").starts_with("LIST 2 END")
    }
  })
}
