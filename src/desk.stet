// Answers one datagram. A change gets its reply only once it's on disk.
part desk_spec, queries

import error
import time
import server/rules
import server/saved_state { Database }
import ./access { Caller, Staff }
import ./birth { Code }
import ./forms { Form, FormId, Mark, Revision }
import ./number { Serial }
import ./protocol { Malformed, Request }
import ./state { Change, Refusal, State, database }

const bangladesh_utc_offset = 6h

// Few enough for one change to the store.
const forms_to_mark_at_once = 1000

// Brings older data up to date, before any datagram is answered. If it's cut short, the next start
// goes on from there.
pub fn mark_old_forms() {
  while database.change(
    rules.no_caller(),
    (state, _) => state.mark_old_forms(forms_to_mark_at_once),
  ) {}
}

// Returns none if the datagram gets no reply.
pub fn respond(staff: Staff, datagram: [u8]) -> Text? {
  // What's run is the request in the datagram, for the owner of the token in it.
  claim before run(caller, request) {
    protocol.open(datagram) is some(envelope)
      and protocol.asks_for(envelope.words, request)
      and any Staff.identify(known, token) returned found {
        identical(known, staff) and token == envelope.token and found == caller
      }
  }

  // It's run once, unless the datagram, its token or its request isn't understood.
  claim run.calls.size <= 1
  claim (result is none) == (protocol.open(datagram) is none)
  claim result is none or run called or Staff.identify returned none or protocol.parse failed _

  // The reply is the tag and what `run` answered, or else just the name of what went wrong.
  claim if protocol.open(datagram) is some(envelope) and result is some(reply) {
    tag = envelope.tag
    (every run returned answer { reply == "{tag} {answer}\n" })
      and (every run failed failure {
        match failure {
          Refusal(reason) => reply == "{tag} ERR {reason.name}\n"
          error.Error(_) => reply == "{tag} ERR try_again\n"
        }
      })
      and (every protocol.parse failed part { reply == "{tag} ERR {part.name}\n" })
      and if Staff.identify returned none { reply == "{tag} ERR denied\n" }
  }

  envelope = try protocol.open(datagram)

  // This is shorter than the datagram, so a forged sender can't use it to amplify a flood.
  caller = staff.identify(envelope.token) else return "{envelope.tag} ERR denied\n"

  answer = run(caller, protocol.parse(envelope.words)) catch e {
    match e {
      Malformed(part) => "ERR {part.name}"
      Refusal(reason) => "ERR {reason.name}"
      error.Error(failure) => {
        // It may have been saved all the same, which a retransmission will find out.
        Log.line("can't save a change: {failure}")
        "ERR try_again"
      }
    }
  }

  "{envelope.tag} {answer}\n"
}

fn is_allowed(caller: Caller, request: Request) -> Bool {
  claim result == may_send(caller, request)

  match request {
    :register(id, _) | :correct(id, _, _) => caller == :office(id.0)
    :show(id) | :history(id, _) => caller == :office(id.0) or caller is :registrar(_)
    :changes(office, _) => caller == :office(office) or caller is :registrar(_)
    :find(_) => true  // Whose form it is can't be known until it has been found.
    :decide(_, _, _) | :queue(_) | :matches(_, _) => caller is :registrar(_)
  }
}

fn run(caller: Caller, request: Request) -> Text {
  // A request that its sender may not make gets one answer, and the register isn't even read.
  claim if not may_send(caller, request) {
    succeeds and result == "ERR denied" and save never called and Database.state never called
  }

  // It saves just the change that was asked for, and answers with what `save` says of it.
  claim before save(change) { change == change_for(caller, request) }
  claim if may_send(caller, request) and change_for(caller, request) is not none {
    save.calls.size == 1
  }

  claim every save returned answer { succeeds and result == answer }
  claim every save failed failure { fails failure }

  // Any other request changes nothing, and is answered by its own function in queries.stet.
  claim if may_send(caller, request) and change_for(caller, request) is none {
    save never called
      and any Database<State>.state returned saved {
        if succeeds {
          is_answer(saved.value, caller, request, result)
        } else {
          fails Refusal(reason) and is_refusal(saved.value, caller, request, reason)
        }
      }
  }

  if not is_allowed(caller, request) { return "ERR denied" }
  match request {
    :register(id, birth) => save(Change { id, revision: 0, action: :register(birth) })
    :correct(id, revision, birth) => save(Change { id, revision, action: :correct(birth) })
    :decide(id, revision, decision) =>
      save(Change { id, revision, action: :decide(caller.code(), decision) })
    :show(id) => show(database.state(), id)
    :find(serial) => find(database.state(), caller, serial)
    :queue(after) => list_queue(database.state(), after)
    :matches(id, after) => list_matches(database.state(), id, after)
    :changes(office, after) => list_changes(database.state(), office, after)
    :history(id, after) => list_history(database.state(), id, after)
  }
}

fn save(change: Change) -> Text {
  proved require change.skips_no_revision()

  claim before State.apply(_, applied, _, quota) { applied == change and quota == 200_000 }

  // The answer describes the form as the change left it, and waits until the store has saved that.
  claim if succeeds {
    any Database<State>.change<Form> returned form {
      result == protocol.describe(change.id, form) and State.apply returned form
    }
  }

  // A refusal is the register's own. The store claims nothing of failures, so this is only tested.
  tested claim if fails Refusal(reason) { State.apply failed reason }

  form = database.change(rules.no_caller(), (state, tx) => {
    state.apply(change, time.date(tx.now + bangladesh_utc_offset))
  })

  protocol.describe(change.id, form)
}
