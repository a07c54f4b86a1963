// Tokens, and who may send what.
import server/scenarios { checkpoint, send_sigterm, start }
import ./helpers { exchange, first, karim, rina, second, send, token, with_held_form, with_server }

with scenarios

test "only an office's own token files its forms" {
  with_server(() => {
    for caller in ["teknaf", "nasrin", "stranger"] {
      expect send(caller, "REGISTER savar 17 {karim}") == "ERR denied"
    }

    expect send("savar", "REGISTER savar 17 {rina}") == "ISSUED savar 17 1 {first}"
    expect send("teknaf", "REGISTER savar 17 {rina}") == "ERR denied"
    expect send("teknaf", "REGISTER teknaf 17 {karim}") == "ISSUED teknaf 17 1 {second}"
  })
}

test "a stranger never gets more bytes than they sent" {
  with_server(() => {
    expect exchange("stranger", "t {"x".repeat(15)}") == ""
    expect exchange("stranger", "t {"x".repeat(16)}") == "t ERR denied\n"
  })
}

test "the server won't start with a shared token, or a name that isn't a code" {
  with_server(() => {
    send_sigterm()
    since = checkpoint()
    (variable, value) = each(
      ("REGISTRARS", "nasrin:{token("savar")}"),
      ("REGISTRARS", "nasrin:{token("nasrin")},habib:{token("nasrin")}"),
      ("REGISTRARS", "Nasrin:{token("nasrin")}"),
      ("OFFICES", "savar:{token("savar")},teknaf:{token("savar")}"),
      ("OFFICES", "Savar:{token("savar")}"),
    )
    start(["{variable}={value}"])
    expect since.exit_codes() == [2] and since.was_logged("error: {variable}")
  })
}

test "a token has to be exact, and stops working once it's replaced" {
  with_server(() => {
    right = token("savar")
    for wrong in [right.upper_ascii(), "{right}0", Text(right.first_bytes(right.size - 1))] {
      expect exchange("savar", "t {wrong} SHOW savar 17") == "t ERR denied\n"
    }

    start(["OFFICES=savar:{token("new")},teknaf:short-token"])
    expect send("savar", "SHOW savar 17") == "ERR denied"
    expect send("new", "SHOW savar 17") == "ERR no_such_form"
    expect exchange("teknaf", "t short-token SHOW teknaf 5") == ""
  })
}

test "a token with a space in it lets the server start, but never works" {
  with_server(() => {
    (spaced, reply) = each(
      ("{"x".repeat(15)} {token("savar")}", ""),
      ("{"x".repeat(16)} {token("savar")}", "t ERR denied\n"),
    )
    start(["OFFICES=savar:{spaced}"])
    expect exchange("savar", "t {spaced} SHOW savar 17") == reply
    expect send("nasrin", "QUEUE") == "LIST 0 END"
  })
}

test "an office and a registrar who share a name don't share their rights" {
  with_held_form(() => {
    start(["REGISTRARS=teknaf:{token("nasrin")}"])
    expect send("teknaf", "DECIDE teknaf 5 1 NEW") == "ERR denied"
    expect send("nasrin", "CORRECT teknaf 5 1 {karim}") == "ERR denied"
    expect send("nasrin", "DECIDE teknaf 5 1 NEW") == "ISSUED teknaf 5 2 {second}"
  })
}

test "an office reads only its own forms, and a registrar reads any" {
  with_held_form(() => {
    expect send(each("savar", "nasrin"), "SHOW savar 17") == "ISSUED savar 17 1 {first} {rina}"
    expect send("savar", "SHOW savar 18") == "ERR no_such_form"
    for request in ["SHOW savar 17", "SHOW savar 18", "QUEUE", "MATCHES teknaf 5"] {
      expect send("teknaf", request) == "ERR denied"
    }
  })
}
