// Starting on data that earlier builds saved. The samples in test/older_data/ are numbered from the
// oldest, which test/oldest_data.py opens.
import server/scenarios { checkpoint, power_loss, send_sigterm, set_disk_fault, start }
import ./helpers { first, karim, page, parul, rina, second, send, third, today, with_server }

with scenarios

fn start_on_old_data() {
  start(["DATA_THERE=1", "--listen", "127.0.0.1:8090", "--data", "."])
}

// ## Data from before there were marks

// The build of commit 66e06f6 saved this. Savar filed Rina's birth as form 10, and then as form 2,
// which Nasrin rejected. Teknaf filed it as form 5, Nasrin merged that, and Teknaf corrected it.
const before_marks = embed "../../test/older_data/2_before_marks/"

test "older forms get their marks once, in order of form number, whatever fails meanwhile" {
  with_server(files: before_marks, () => {
    send_sigterm()
    simulate(() => start_on_old_data())

    issued = "3 ISSUED savar 10 1 {first} {rina}"
    expect send("savar", "CHANGES savar") == page("END", ["2 REJECTED savar 2 2 {rina}", issued])
    expect send("teknaf", "CHANGES teknaf")
      == page("END", ["3 HELD teknaf 5 3 2027-01-03 dhaka m1 - 1"])
    expect send("savar", "REGISTER savar 2 {rina}") == "REJECTED savar 2 2"
    expect send("nasrin", "DECIDE savar 2 2 NEW") == "ERR already_issued"
    expect send("nasrin", "DECIDE savar 2 2 SAME {first}") == "DUPLICATE savar 2 3 {first}"

    power_loss()
    start_on_old_data()
    expect send("savar", "CHANGES savar AFTER 2")
      == page("END", [issued, "4 DUPLICATE savar 2 3 {first} {rina}"])
    expect send("savar", "HISTORY savar 2") == page("END", [
      "1 - savar REGISTER - - {rina}",
      "2 - nasrin REJECT REJECTED -",
      "3 {today} nasrin SAME DUPLICATE {first}",
    ])
    expect send("teknaf", "HISTORY teknaf 5") == page("END", [
      "1 - teknaf REGISTER - - {rina}",
      "2 - nasrin SAME DUPLICATE {first}",
      "3 - teknaf CORRECT - - 2027-01-03 dhaka m1 - 1",
    ])
  })
}

test "a desk whose forms have their marks starts even if its disk is full" {
  with_server(files: before_marks, () => {
    start_on_old_data()
    send_sigterm()
    set_disk_fault(:full)
    start_on_old_data()
    expect send("savar", "CHANGES savar AFTER 2")
      == page("END", ["3 ISSUED savar 10 1 {first} {rina}"])
  })
}

test "a desk that can't save older forms' marks answers nobody until it can" {
  with_server(files: before_marks, () => {
    send_sigterm()
    since = checkpoint()
    set_disk_fault(:full)
    start_on_old_data()
    expect since.exit_codes() == [1] and send("savar", "CHANGES savar", link: 1) == ""
    set_disk_fault(:ok)
    start_on_old_data()
    expect send("savar", "CHANGES savar AFTER 2")
      == page("END", ["3 ISSUED savar 10 1 {first} {rina}"])
  })
}

// ## Data from before a form kept the birth that its number was granted for

// The build of commit 68aded7 saved this, having accepted the requests below in this order. Each is
// given with its sender, and with the standing that its form had in the end.
const before_granted_births = embed "../../test/older_data/3_before_granted_births/"

const older_requests: List<(Text, Text, Text)> = [
  ("savar", "REGISTER savar 1 {rina}", "ISSUED savar 1 2 {first}"),
  ("savar", "CORRECT savar 1 1 {rina}", "ISSUED savar 1 2 {first}"),
  ("teknaf", "REGISTER teknaf 1 {rina}", "ISSUED teknaf 1 2 {second}"),
  ("nasrin", "DECIDE teknaf 1 1 NEW", "ISSUED teknaf 1 2 {second}"),
  ("savar", "REGISTER savar 2 2019-02-02 dhaka m5 f5 1", "ISSUED savar 2 2 {third}"),
  ("savar", "CORRECT savar 2 1 {parul}", "ISSUED savar 2 2 {third}"),
  ("teknaf", "REGISTER teknaf 2 {karim}", "DUPLICATE teknaf 2 4 {second}"),
  ("nasrin", "DECIDE teknaf 2 1 REJECT", "DUPLICATE teknaf 2 4 {second}"),
  ("teknaf", "CORRECT teknaf 2 2 2026-12-01 savar m3 f3 1", "DUPLICATE teknaf 2 4 {second}"),
  ("nasrin", "DECIDE teknaf 2 3 SAME {second} 2", "DUPLICATE teknaf 2 4 {second}"),
]

test "older requests that would now be held or refused are still answered, and their forms stand" {
  with_server(files: before_granted_births, () => {
    start_on_old_data()
    for (caller, request, standing) in older_requests { expect send(caller, request) == standing }

    expect send("nasrin", "QUEUE") == "LIST 0 END"
    expect send("nasrin", "DECIDE {each("savar", "teknaf")} 1 2 NEW") == "ERR already_issued"
  })
}

test "an older form's number counts as granted for the details that it has on upgrading" {
  with_server(files: before_granted_births, () => {
    start_on_old_data()
    expect send("savar", "CORRECT savar 2 2 2020-05-06 teknaf m9 f9 1")
      == "ISSUED savar 2 3 {third}"
    power_loss()
    start_on_old_data()

    // These are the details that it was filed with, and some that resemble only its latest.
    correction = each("2019-02-02 dhaka m5 f5 1", "2020-11-02 teknaf m9 f9 1")
    expect send("savar", "CORRECT savar 2 3 {correction}") == "HELD savar 2 4"
  })
}
