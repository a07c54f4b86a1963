// Answers one datagram. A change gets its reply only once it's on disk.
import error
import time
import server/rules
import server/saved_state { Database }
import ./access { Caller, Staff }
import ./forms { FormId }
import ./protocol { Malformed, Request }
import ./state { Change, Refusal, State, database }

const bangladesh_utc_offset = 6h

// Returns none if the datagram gets no reply.
pub fn respond(staff: Staff, datagram: [u8]) -> Text? {
  // What's run is the request in the datagram, for the owner of the token in it.
  claim before run(caller, request) {
    protocol.open(datagram) is some(envelope)
      and protocol.asks_for(envelope.words, request)
      and any Staff.identify(known, token) returned found {
        identical(known, staff) and token == envelope.token and found == caller
      }
  }

  envelope = try protocol.open(datagram)

  // This is shorter than the datagram, so a forged sender can't use it to amplify a flood.
  caller = staff.identify(envelope.token) else return "{envelope.tag} ERR denied\n"

  answer = run(caller, protocol.parse(envelope.words)) catch e {
    match e {
      Malformed(part) => "ERR {part.name}"
      Refusal(reason) => "ERR {reason.name}"
      error.Error(failure) => {
        // It may have been saved all the same, which a retransmission will find out.
        Log.line("can't save a change: {failure}")
        "ERR try_again"
      }
    }
  }

  "{envelope.tag} {answer}\n"
}

// Who may send what, from the table in README.md.
spec fn may_send(caller: Caller, request: Request) -> Bool {
  match caller {
    :office(own) => request is :register(id, _) | :correct(id, _, _) | :show(id) and id.0 == own
    :registrar(_) => request is :decide(_, _, _) | :show(_) | :queue(_) | :matches(_, _)
  }
}

// An office changes only its own forms, and a decision is a registrar's, made in their own name.
pub spec fn may_make(caller: Caller, change: Change) -> Bool {
  match change.action {
    :register(_) | :correct(_) => caller == :office(change.id.0)
    :decide(name, _) => caller == :registrar(name)
  }
}

fn is_allowed(caller: Caller, request: Request) -> Bool {
  claim result == may_send(caller, request)

  match request {
    :register(id, _) | :correct(id, _, _) => caller == :office(id.0)
    :show(id) => caller == :office(id.0) or caller is :registrar(_)
    :decide(_, _, _) | :queue(_) | :matches(_, _) => caller is :registrar(_)
  }
}

fn run(caller: Caller, request: Request) -> Text {
  // A request that its sender may not make gets one answer, and the register isn't even read.
  claim if not may_send(caller, request) {
    succeeds and result == "ERR denied" and save never called and Database.state never called
  }

  if not is_allowed(caller, request) { return "ERR denied" }
  match request {
    :register(id, birth) => save(Change { id, revision: 0, action: :register(birth) })
    :correct(id, revision, birth) => save(Change { id, revision, action: :correct(birth) })
    :decide(id, revision, decision) =>
      save(Change { id, revision, action: :decide(caller.code(), decision) })
    :show(id) => protocol.describe_in_full(id, database.state().form(id))
    :queue(after) => list((state, limit) => state.held(after, limit))
    :matches(id, after) => list((state, limit) => state.matches(id, after, limit))
  }
}

fn save(change: Change) -> Text {
  form = database.change(rules.no_caller(), (state, tx) => {
    state.apply(change, time.date(tx.now + bangladesh_utc_offset))
  })

  protocol.describe(change.id, form)
}

fn list(find: fn(State, Size) -> List<FormId> fails Refusal) -> Text {
  state = database.state()
  ids = find(state, protocol.page_size + 1)  // The extra one shows that there's another page.
  protocol.describe_page(state.forms.get_all(ids))
}
