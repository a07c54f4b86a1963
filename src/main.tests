// Scenes about the server as a whole. Those about one subject are in scenes/.
import tasks
import server/scenarios { checkpoint, power_loss, send_sigterm, set_disk_fault, start, wait }
import ./model { DeskStep }
import ./scenes/helpers { exchange, first, karim, rina, second, send, token, with_server }

with scenarios

test "with DATA_THERE, a desk that can't find its data won't start again from the first number" {
  with_server(() => {
    expect send("savar", "REGISTER savar 17 {rina}") == "ISSUED savar 17 1 {first}"
    send_sigterm()

    // The first try mustn't leave an empty store for the second to find.
    for link in 1..=2 {
      since = checkpoint()
      start(["DATA_THERE=1", "--listen", "127.0.0.1:8090", "--data", "unmounted"])
      expect since.exit_codes() == [2] and since.was_logged("error: DATA_THERE")
      expect send("savar", "REGISTER savar 18 {karim}", link) == ""
    }

    start(["DATA_THERE=1", "--listen", "127.0.0.1:8090", "--data", "data"])
    expect send("savar", "REGISTER savar 18 {karim}") == "ISSUED savar 18 1 {second}"
    expect send("savar", "REGISTER savar 17 {rina}") == "ISSUED savar 17 1 {first}"
  })
}

test "a reply has its request's tag, and other datagrams get none" {
  with_server(() => {
    expect exchange("savar", "a-41 {token("savar")} REGISTER savar") == "a-41 ERR bad_request\n"
    expect exchange("savar", "a-41 ERR bad_request\n") == ""
    expect exchange("savar", [0xff, 0, 1]) == ""
    expect exchange("savar", "t {token("savar")} REGISTER savar 17 {rina}".pad_end(1201)) == ""
  })
}

test "a shutdown answers a request that has begun" {
  with_server(() => {
    since = checkpoint()
    set_disk_fault(:slow(1s))
    (reply, _) = tasks.all(
      () => send("savar", "REGISTER savar 17 {rina}"),
      () => {
        wait(100ms)
        send_sigterm()
      },
    )
    expect reply == "ISSUED savar 17 1 {first}"
    expect since.exit_codes() == [0]
  })
}

test "every reply is the one that the model gives, across a restart" (
  steps: [DeskStep; 96],
  restart_at: u8,
) {
  exchanges = model.exchanges(steps)
  with_server(() => {
    for at, expected in exchanges {
      if at == Int(restart_at) % exchanges.size {
        power_loss()
        start([])
      }

      expect (expected.request, send(expected.sender.name, expected.request))
        == (expected.request, expected.reply)
    }
  })
}
