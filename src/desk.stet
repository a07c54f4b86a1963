// Answers one datagram. A change gets its reply only once it's on disk.
import error
import time
import server/rules
import server/saved_state { Database }
import ./access { Caller, Staff }
import ./forms { Form, FormId }
import ./protocol { Malformed, Request }
import ./state { Change, Refusal, State, database }

const bangladesh_utc_offset = 6h

// The extra one shows that there's another page.
const rows_per_page = protocol.page_size + 1

// Few enough for one change to the store.
const forms_to_mark_at_once = 1000

// Brings older data up to date, before any datagram is answered. If it's cut short, the next start
// goes on from there.
pub fn mark_old_forms() {
  while database.change(
    rules.no_caller(),
    (state, _) => state.mark_old_forms(forms_to_mark_at_once),
  ) {}
}

// Returns none if the datagram gets no reply.
pub fn respond(staff: Staff, datagram: [u8]) -> Text? {
  // What's run is the request in the datagram, for the owner of the token in it.
  claim before run(caller, request) {
    protocol.open(datagram) is some(envelope)
      and protocol.asks_for(envelope.words, request)
      and any Staff.identify(known, token) returned found {
        identical(known, staff) and token == envelope.token and found == caller
      }
  }

  // It's run once, unless the datagram, its token or its request isn't understood.
  claim run.calls.size <= 1
  claim (result is none) == (protocol.open(datagram) is none)
  claim result is none or run called or Staff.identify returned none or protocol.parse failed _

  // The reply is the tag and what `run` answered, or else just the name of what went wrong.
  claim if protocol.open(datagram) is some(envelope) and result is some(reply) {
    tag = envelope.tag
    (every run returned answer { reply == "{tag} {answer}\n" })
      and (every run failed failure {
        match failure {
          Refusal(reason) => reply == "{tag} ERR {reason.name}\n"
          error.Error(_) => reply == "{tag} ERR try_again\n"
        }
      })
      and (every protocol.parse failed part { reply == "{tag} ERR {part.name}\n" })
      and if Staff.identify returned none { reply == "{tag} ERR denied\n" }
  }

  envelope = try protocol.open(datagram)

  // This is shorter than the datagram, so a forged sender can't use it to amplify a flood.
  caller = staff.identify(envelope.token) else return "{envelope.tag} ERR denied\n"

  answer = run(caller, protocol.parse(envelope.words)) catch e {
    match e {
      Malformed(part) => "ERR {part.name}"
      Refusal(reason) => "ERR {reason.name}"
      error.Error(failure) => {
        // It may have been saved all the same, which a retransmission will find out.
        Log.line("can't save a change: {failure}")
        "ERR try_again"
      }
    }
  }

  "{envelope.tag} {answer}\n"
}

// Who may send what, from the table in README.md.
spec fn may_send(caller: Caller, request: Request) -> Bool {
  match caller {
    :office(own) => match request {
      :register(id, _) | :correct(id, _, _) | :show(id) | :history(id, _) => id.0 == own
      :changes(office, _) => office == own
      :find(_) => true
      else => false
    }
    :registrar(_) => request is :decide(_, _, _)
      | :show(_)
      | :find(_)
      | :queue(_)
      | :matches(_, _)
      | :changes(_, _)
      | :history(_, _)
  }
}

// An office changes only its own forms, and a decision is a registrar's, made in their own name.
pub spec fn may_make(caller: Caller, change: Change) -> Bool {
  match change.action {
    :register(_) | :correct(_) => caller == :office(change.id.0)
    :decide(name, _) => caller == :registrar(name)
  }
}

// The change that a request asks for, or none if it only reads.
spec fn change_for(caller: Caller, request: Request) -> Change? {
  match request {
    :register(id, birth) => Change { id, revision: 0, action: :register(birth) }
    :correct(id, revision, birth) => Change { id, revision, action: :correct(birth) }
    :decide(id, revision, decision) => Change {
      id,
      revision,
      action: :decide(caller.code(), decision),
    }
    :show(_) | :find(_) | :queue(_) | :matches(_, _) | :changes(_, _) | :history(_, _) => none
  }
}

fn is_allowed(caller: Caller, request: Request) -> Bool {
  claim result == may_send(caller, request)

  match request {
    :register(id, _) | :correct(id, _, _) => caller == :office(id.0)
    :show(id) | :history(id, _) => caller == :office(id.0) or caller is :registrar(_)
    :changes(office, _) => caller == :office(office) or caller is :registrar(_)
    :find(_) => true  // Whose form it is can't be known until it has been found.
    :decide(_, _, _) | :queue(_) | :matches(_, _) => caller is :registrar(_)
  }
}

fn run(caller: Caller, request: Request) -> Text {
  // A request that its sender may not make gets one answer, and the register isn't even read.
  claim if not may_send(caller, request) {
    succeeds and result == "ERR denied" and save never called and Database.state never called
  }

  // It saves just the change that was asked for, and answers with what `save` says of it.
  claim before save(change) { change == change_for(caller, request) }
  claim if may_send(caller, request) and change_for(caller, request) is not none {
    save.calls.size == 1
  }

  claim every save returned answer { succeeds and result == answer }
  claim every save failed failure { fails failure }

  // SHOW is answered from the form that it names, and from nothing else.
  claim if may_send(caller, request) and request is :show(id) {
    any Database<State>.state returned saved {
      match saved.forms.row(id) {
        some(form) => succeeds and result == protocol.describe_in_full(id, form)
        none => fails Refusal.no_such_form
      }
    }
  }

  // FIND changes nothing. It gives the form that was issued the number to anyone who may SHOW it.
  claim if request is :find(serial) {
    save never called
      and any Database<State>.state returned saved {
        every id: FormId {
          if saved.is_valid()
              and saved.was_issued(id, serial)
              and may_send(caller, :show(id))
              and saved.forms.row(id) is some(form) {
            succeeds and result == protocol.describe_in_full(id, form)
          }
        }
      }
  }

  // It says that there's no such number just when no form was ever issued it.
  claim if request is :find(serial) {
    any Database<State>.state returned saved {
      if saved.is_valid() {
        if any id: FormId { saved.was_issued(id, serial) } {
          succeeds
        } else {
          fails Refusal.no_such_number
        }
      }
    }
  }

  // Of a number that isn't its own, an office learns only whether that many have been issued.
  claim if request is :find(serial) and caller is :office(own) {
    any Database<State>.state returned saved {
      if saved.is_valid() and not any id: FormId { id.0 == own and saved.was_issued(id, serial) } {
        if serial < saved.next_serial() {
          succeeds and result == "ERR denied"
        } else {
          fails Refusal.no_such_number
        }
      }
    }
  }

  // Unless the first page of MATCHES says that there are more, it shows every form that resembles
  // the one that it names.
  claim if may_send(caller, request) and request is :matches(id, none) and succeeds {
    protocol.says_more(result)
      or any Database<State>.state returned saved {
        every other: FormId {
          if saved.are_alike(id, other) and saved.forms.row(other) is some(form) {
            protocol.has_line(result, protocol.describe_in_full(other, form))
          }
        }
      }
  }

  // CHANGES is answered from what the register lists for that office, and from nothing else.
  claim if may_send(caller, request) and request is :changes(office, after) and succeeds {
    any Database<State>.state returned saved {
      any State.changes(read_from, asked, from) returned rows {
        identical(read_from, saved.value)
          and asked == office
          and from == after
          and result == protocol.describe_changes(rows)
      }
    }
  }

  // Unless it says that there are more, it shows every one of the office's forms above the mark.
  claim if may_send(caller, request) and request is :changes(office, after) {
    any Database<State>.state returned saved {
      succeeds == (after <= saved.change_count(office)) and every id: FormId {
        if succeeds and id.0 == office and saved.forms.row(id) is some(form) and form.mark > after {
          protocol.says_more(result)
            or protocol.has_line(result, protocol.describe_change(id, form))
        }
      }
    }
  }

  // HISTORY is answered from the form that it names and that form's entries, and from nothing else.
  claim if may_send(caller, request) and request is :history(id, after) {
    any Database<State>.state returned saved {
      match saved.forms.row(id) {
        some(form) => any State.past(read_from, asked, from) returned rows {
          identical(read_from, saved.value)
            and asked == id
            and from == after
            and succeeds
            and result == protocol.describe_history(id, form, rows)
        }
        none => fails Refusal.no_such_form
      }
    }
  }

  if not is_allowed(caller, request) { return "ERR denied" }
  match request {
    :register(id, birth) => save(Change { id, revision: 0, action: :register(birth) })
    :correct(id, revision, birth) => save(Change { id, revision, action: :correct(birth) })
    :decide(id, revision, decision) =>
      save(Change { id, revision, action: :decide(caller.code(), decision) })
    :show(id) => protocol.describe_in_full(id, database.state().form(id))
    :find(serial) => {
      state = database.state()
      id = state.owner(serial)

      // Numbers count up, so without this an office could read every other office's births.
      if not is_allowed(caller, :show(id)) { return "ERR denied" }
      protocol.describe_in_full(id, state.form(id))
    }
    :queue(after) => list((state, limit) => state.held(after, limit))
    :matches(id, after) => list((state, limit) => state.matches(id, after, limit))
    :changes(office, after) =>
      protocol.describe_changes(database.state().changes(office, after, rows_per_page))
    :history(id, after) => {
      state = database.state()
      protocol.describe_history(id, state.form(id), state.past(id, after, rows_per_page))
    }
  }
}

fn save(change: Change) -> Text {
  proved require change.skips_no_revision()

  claim before State.apply(_, applied, _, quota) { applied == change and quota == 200_000 }

  // The answer describes the form as the change left it, and waits until the store has saved that.
  claim if succeeds {
    any Database<State>.change<Form> returned form {
      result == protocol.describe(change.id, form) and State.apply returned form
    }
  }

  // A refusal is the register's own. The store claims nothing of failures, so this is only tested.
  tested claim if fails Refusal(reason) { State.apply failed reason }

  form = database.change(rules.no_caller(), (state, tx) => {
    state.apply(change, time.date(tx.now + bangladesh_utc_offset))
  })

  protocol.describe(change.id, form)
}

fn list(find: fn(State, Size) -> List<FormId> fails Refusal) -> Text {
  state = database.state()
  ids = find(state, rows_per_page)
  rows = state.forms.get_all(ids)

  // No form is dropped on its way to the page, as `run`'s claim about MATCHES needs.
  prove every id in ids {
    if state.forms.row(id) is some(form) { rows.has((id, form)) }
  }

  prove if every id in ids { state.forms.row(id) is not none } { rows.size == ids.size }
  protocol.describe_page(rows)
}
