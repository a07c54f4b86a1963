// The register, which is all that the desk saves. state/apply.stet is the one way to change it, and
// each other file in state/ has the code and the claims on one subject.
part state/apply, state/filing, state/corrections, state/decisions, state/merges, state/rejections
part state/numbers, state/marks, state/history, state/queue, state/upgrade
part privacy, state_spec

import time
import server/saved_state
import server/store
import ./birth { Birth, Code, resembles, share_a_parent }
import ./forms { Form, FormId, FormNumber, Forms, Mark, Revision, Standing }
import ./number { Serial }
import ./search { Search }

// An action as the history keeps it. That leaves out a merge's `original_revision`, so once a merge
// has been made, a copy that gives another is still a retransmission.
pub type SavedAction =
  | register(Birth)
  | correct(Birth)
  | decide(registrar: Code, decision: SavedDecision)

pub type SavedDecision = new | same(Serial) | reject

// A line of a form's history: an action, the day that it was accepted, and the standing that it
// left. An issued form's number needn't be here, since it never gets another.
pub data Entry { action: SavedAction, day: time.Date?, standing: Standing? }

// The form that a serial was issued to.
data Owner { form: FormId }

pub type State {
  pub readonly forms: Forms = store.Table(),
  owners: store.Table<Serial, Owner> = store.Table(),

  // What was done to each revision of each form. It's kept for ever, so that a retransmission is
  // known however late it comes.
  history: store.Table<(Code, FormNumber, Revision), Entry> = store.Table(),
}

pub State is store.Tables

pub const database = saved_state.Database<State>.new()

pub fn State.new() -> State { State {} }

pub State is saved_state.Stored {
  // This runs after every change, and nothing is saved if a rule is broken.
  fn rules(before: State, after: State, edit tx: saved_state.Tx) {
    history_is_fixed = after.history.all_old_rows(before.history, _ => false)
    kept_history_is_fixed = tx.keeps_rule("no request is ever forgotten", history_is_fixed)
    proved require kept_history_is_fixed

    owners_are_fixed = after.owners.all_old_rows(before.owners, _ => false)
    kept_owners_are_fixed = tx.keeps_rule("a number never moves to another form", owners_are_fixed)
    proved require kept_owners_are_fixed

    numbers_are_kept = after.forms.all_changes(before.forms, (_, was, now) => {
      now is some(form) and (was?.serial is none or was?.serial == form.serial)
    })

    kept_numbers_are_kept =
      tx.keeps_rule("a form is never removed, or given a second number", numbers_are_kept)
    proved require kept_numbers_are_kept

    if not tx.skips_proof {
      proved require if before.is_valid() { after.is_valid() }
      proved require if before.is_valid() and before.has_sound_marks() { after.has_sound_marks() }
      proved require if before.is_valid() and before.has_whole_history() {
        after.has_whole_history()
      }

      proved require if before.resembles_granted_births() { after.resembles_granted_births() }
    }
  }
}

pub proof fn new_state_is_valid() {
  claim State {}.is_valid() and State {}.has_sound_marks() and State {}.has_whole_history()
  claim State {}.resembles_granted_births()
}

pub fn State.form(self, id: FormId) -> Form fails Refusal { @forms.get(id) else fail :no_such_form }
