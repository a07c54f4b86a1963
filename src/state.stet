// The register, which is all that the desk saves.
import server/saved_state
import server/store
import ./birth { Birth }
import ./forms { Form, FormId, Forms }
import ./number { Serial }

// The form that a serial was issued to.
data Owner { form: FormId }

pub type State {
  pub readonly forms: Forms = store.Table(),
  owners: store.Table<Serial, Owner> = store.Table(),
}

pub State is store.Tables

pub const database = saved_state.Database<State>.new()

// Why a request changed nothing.
pub type Refusal = form_in_use | full

pub State is saved_state.Stored {
  fn rules(before: State, after: State, edit tx: saved_state.Tx) {
    tx.guard_rule("a form never changes", after.forms.all_old_rows(before.forms, _ => false))

    owners_are_fixed = after.owners.all_old_rows(before.owners, _ => false)
    tx.guard_rule("a number never moves to another form", owners_are_fixed)
  }
}

// Files a form, unless this is a retransmission, and returns it.
pub fn State.register(edit self, id: FormId, birth: Birth) -> Form fails Refusal {
  if @forms.get(id) is some(form) {
    if form.birth != birth { fail :form_in_use }
    return form
  }

  held = Form { birth, standing: :held, serial: none }
  form = if @is_suspected(id, held) { held } else { @issue(id, held) }
  @forms.insert(id, form)
  form
}

fn State.is_suspected(self, id: FormId, form: Form) -> Bool {
  not forms.suspects(@forms, id, form, limit: 1).is_empty()
}

// Returns the form with a number of its own.
fn State.issue(edit self, id: FormId, form: Form) -> Form fails Refusal {
  serial = Serial.of(number.first_serial + @owners.size()) else fail :full
  @owners.insert(serial, Owner { form: id })
  Form { ..form, standing: :issued, serial }
}
