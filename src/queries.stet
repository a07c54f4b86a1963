// The answers to the six requests that only read. `run` has already checked who sent them.
part of desk

// The extra one shows that there's another page.
const rows_per_page = protocol.page_size + 1

fn show(state: State, id: FormId) -> Text fails Refusal {
  // It's answered from the form that it names, and from nothing else.
  claim match state.forms.row(id) {
    some(form) => succeeds and result == protocol.describe_in_full(id, form)
    none => fails :no_such_form
  }

  protocol.describe_in_full(id, state.form(id))
}

fn find(state: State, caller: Caller, serial: Serial) -> Text fails Refusal {
  // It gives the form that was issued the number to anyone who may SHOW it.
  claim every id: FormId {
    if state.is_valid()
        and state.was_issued(id, serial)
        and may_send(caller, :show(id))
        and state.forms.row(id) is some(form) {
      succeeds and result == protocol.describe_in_full(id, form)
    }
  }

  // It says that there's no such number just when no form was ever issued it.
  claim if state.is_valid() {
    if any id: FormId { state.was_issued(id, serial) } { succeeds } else { fails :no_such_number }
  }

  // Of a number that isn't its own, an office learns only whether that many have been issued.
  claim if caller is :office(own)
      and state.is_valid()
      and not any id: FormId { id.0 == own and state.was_issued(id, serial) } {
    if serial < state.next_serial() {
      succeeds and result == "ERR denied"
    } else {
      fails :no_such_number
    }
  }

  id = state.owner(serial)

  // Numbers count up, so without this an office could read every other office's births.
  if not is_allowed(caller, :show(id)) { return "ERR denied" }
  show(state, id)
}

fn list_queue(state: State, after: FormId?) -> Text {
  protocol.describe_forms(state.forms.get_all(state.held(after, rows_per_page)))
}

fn list_matches(state: State, id: FormId, after: FormId?) -> Text fails Refusal {
  // Unless the first page says that there are more, it shows every form that resembles this one.
  claim if after is none and succeeds {
    protocol.says_more(result) or every other: FormId {
      if state.are_alike(id, other) and state.forms.row(other) is some(form) {
        protocol.has_line(result, protocol.describe_in_full(other, form))
      }
    }
  }

  ids = state.matches(id, after, rows_per_page)
  rows = state.forms.get_all(ids)

  // No form is dropped on its way to the page.
  prove every other in ids {
    if state.forms.row(other) is some(form) { rows.has((other, form)) }
  }

  prove rows.size == ids.size
  protocol.describe_forms(rows)
}

fn list_changes(state: State, office: Code, after: Mark) -> Text fails Refusal {
  // It's answered from what the register lists for that office, and from nothing else.
  claim if succeeds {
    any State.changes(read_from, asked, from) returned rows {
      identical(read_from, state)
        and asked == office
        and from == after
        and result == protocol.describe_changes(rows)
    }
  }

  // Unless it says that there are more, it shows every one of the office's forms above the mark.
  claim succeeds == (after <= state.change_count(office)) and every id: FormId {
    if succeeds and id.0 == office and state.forms.row(id) is some(form) and form.mark > after {
      protocol.says_more(result) or protocol.has_line(result, protocol.describe_change(id, form))
    }
  }

  protocol.describe_changes(state.changes(office, after, rows_per_page))
}

fn list_history(state: State, id: FormId, after: Revision) -> Text fails Refusal {
  // It's answered from the form that it names and that form's entries, and from nothing else.
  claim match state.forms.row(id) {
    some(form) => any State.past(read_from, asked, from) returned rows {
      identical(read_from, state)
        and asked == id
        and from == after
        and succeeds
        and result == protocol.describe_history(id, form, rows)
    }
    none => fails :no_such_form
  }

  protocol.describe_history(id, state.form(id), state.past(id, after, rows_per_page))
}
