// What README.md says that each request asks for, and who may send it, for the claims in desk.stet,
// queries.stet and main.stet.
part of desk

// Who may send what, from the table in README.md.
spec fn may_send(caller: Caller, request: Request) -> Bool {
  match caller {
    :office(own) => match request {
      :register(id, _) | :correct(id, _, _) | :show(id) | :history(id, _) => id.0 == own
      :changes(office, _) => office == own
      :find(_) => true
      else => false
    }
    :registrar(_) => request is :decide(_, _, _)
      | :show(_)
      | :find(_)
      | :queue(_)
      | :matches(_, _)
      | :changes(_, _)
      | :history(_, _)
  }
}

// An office changes only its own forms, and a decision is a registrar's, made in their own name.
pub spec fn may_make(caller: Caller, change: Change) -> Bool {
  match change.action {
    :register(_) | :correct(_) => caller == :office(change.id.0)
    :decide(name, _) => caller == :registrar(name)
  }
}

// The change that a request asks for, or none if it only reads.
spec fn change_for(caller: Caller, request: Request) -> Change? {
  match request {
    :register(id, birth) => Change { id, revision: 0, action: :register(birth) }
    :correct(id, revision, birth) => Change { id, revision, action: :correct(birth) }
    :decide(id, revision, decision) => Change {
      id,
      revision,
      action: :decide(caller.code(), decision),
    }
    :show(_) | :find(_) | :queue(_) | :matches(_, _) | :changes(_, _) | :history(_, _) => none
  }
}

// Whether the function for a request that only reads gives this answer.
spec fn is_answer(state: State, caller: Caller, request: Request, answer: Text) -> Bool {
  match request {
    :show(id) => show(state, id) returns answer
    :find(serial) => find(state, caller, serial) returns answer
    :queue(after) => list_queue(state, after) == answer
    :matches(id, after) => list_matches(state, id, after) returns answer
    :changes(office, after) => list_changes(state, office, after) returns answer
    :history(id, after) => list_history(state, id, after) returns answer
    :register(_, _) | :correct(_, _, _) | :decide(_, _, _) => false
  }
}

// Whether it refuses the request for this reason.
spec fn is_refusal(state: State, caller: Caller, request: Request, reason: Refusal) -> Bool {
  match request {
    :show(id) => show(state, id) fails reason
    :find(serial) => find(state, caller, serial) fails reason
    :matches(id, after) => list_matches(state, id, after) fails reason
    :changes(office, after) => list_changes(state, office, after) fails reason
    :history(id, after) => list_history(state, id, after) fails reason
    :queue(_) | :register(_, _) | :correct(_, _, _) | :decide(_, _, _) => false
  }
}
