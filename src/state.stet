// The register, which is all that the desk saves.
import server/saved_state
import server/store
import ./birth { Birth, Code }
import ./number { Serial }

pub type FormNumber = Int where 0 <= it
pub type FormId = (Code, FormNumber)  // Each office numbers its own forms.

pub data Form { birth: Birth, serial: Serial }

pub type State { pub readonly forms: store.Table<FormId, Form> = store.Table() }

pub State is store.Tables

pub const database = saved_state.Database<State>.new()

// Why a request changed nothing.
pub type Refusal = form_in_use | full

pub State is saved_state.Stored {
  fn rules(before: State, after: State, edit tx: saved_state.Tx) {
    tx.guard_rule("a form never changes", after.forms.all_old_rows(before.forms, _ => false))
  }
}

// Files a form, unless this is a retransmission, and returns it.
pub fn State.register(edit self, id: FormId, birth: Birth) -> Form fails Refusal {
  if @forms.get(id) is some(form) {
    if form.birth != birth { fail :form_in_use }
    return form
  }

  serial = Serial.of(number.first_serial + @forms.size()) else fail :full
  form = Form { birth, serial }
  @forms.insert(id, form)
  form
}
