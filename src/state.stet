// The register, which is all that the desk saves, and the one way to change it.
part privacy, state_spec
part state/history, state/marks, state/queue, state/upgrade

import time
import server/saved_state
import server/store
import ./birth { Birth, Code, resembles, share_a_parent }
import ./forms { Form, FormId, FormNumber, Forms, Mark, Revision, Search, Standing }
import ./number { Serial }

// The most revisions that an office's forms may have in all, so that one office can't fill the
// store.
const office_quota = 200_000

// An earlier date is a slip. Older data may have one, so a Birth can still hold it.
const earliest_birth_date = time.Date { year: 1900, month: 1, day: 1 }

// `original_revision` is the revision at which the registrar saw the form that has the number.
pub type Decision =
  | new                                        // It's a birth of its own.
  | same(Serial, original_revision: Revision)  // It's another report of this number's birth.
  | reject                                     // It shouldn't be registered.

pub type Action = register(Birth) | correct(Birth) | decide(registrar: Code, decision: Decision)

// A request to take a form from `revision` to the next one. A new form starts from 0.
pub data Change { id: FormId, revision: Revision, action: Action }

// An action as the history keeps it. That leaves out a merge's `original_revision`, so once a merge
// has been made, a copy that gives another is still a retransmission.
pub type SavedAction =
  | register(Birth)
  | correct(Birth)
  | decide(registrar: Code, decision: SavedDecision)

pub type SavedDecision = new | same(Serial) | reject

fn Action.saved(self) -> SavedAction {
  match self {
    :register(birth) => :register(birth)
    :correct(birth) => :correct(birth)
    :decide(registrar, :new) => :decide(registrar, :new)
    :decide(registrar, :same(serial, _)) => :decide(registrar, :same(serial))
    :decide(registrar, :reject) => :decide(registrar, :reject)
  }
}

// A line of a form's history: an action, the day that it was accepted, and the standing that it
// left. An issued form's number needn't be here, since it never gets another.
pub data Entry { action: SavedAction, day: time.Date?, standing: Standing? }

// The form that a serial was issued to.
data Owner { form: FormId }

pub type State {
  pub readonly forms: Forms = store.Table(),
  owners: store.Table<Serial, Owner> = store.Table(),

  // What was done to each revision of each form. It's kept for ever, so that a retransmission is
  // known however late it comes.
  history: store.Table<(Code, FormNumber, Revision), Entry> = store.Table(),
}

pub State is store.Tables

pub const database = saved_state.Database<State>.new()

pub fn State.new() -> State { State {} }

// Why a request changed nothing. README.md explains each.
pub type Refusal =
  | form_in_use
  | no_such_form
  | stale
  | no_such_number
  | other_order
  | has_duplicates
  | future_date
  | old_date
  | full
  | no_such_mark
  | unrelated
  | already_issued
  | form_rejected
  | no_change

pub State is saved_state.Stored {
  // This runs after every change, and nothing is saved if a rule is broken.
  fn rules(before: State, after: State, edit tx: saved_state.Tx) {
    history_is_fixed = after.history.all_old_rows(before.history, _ => false)
    kept_history_is_fixed = tx.keeps_rule("no request is ever forgotten", history_is_fixed)
    proved require kept_history_is_fixed

    owners_are_fixed = after.owners.all_old_rows(before.owners, _ => false)
    kept_owners_are_fixed = tx.keeps_rule("a number never moves to another form", owners_are_fixed)
    proved require kept_owners_are_fixed

    numbers_are_kept = after.forms.all_changes(before.forms, (_, was, now) => {
      now is some(form) and (was?.serial is none or was?.serial == form.serial)
    })

    kept_numbers_are_kept =
      tx.keeps_rule("a form is never removed, or given a second number", numbers_are_kept)
    proved require kept_numbers_are_kept

    if not tx.skips_proof {
      proved require if before.is_valid() { after.is_valid() }
      proved require if before.is_valid() and before.has_sound_marks() { after.has_sound_marks() }
      proved require if before.is_valid() and before.has_whole_history() {
        after.has_whole_history()
      }

      proved require if before.resembles_granted_births() { after.resembles_granted_births() }
    }
  }
}

pub proof fn new_state_is_valid() {
  claim State {}.is_valid() and State {}.has_sound_marks() and State {}.has_whole_history()
  claim State {}.resembles_granted_births()
}

// Two forms have one number only if they have one birth order, and a registrar merged one of them.
pub proof fn numbers_are_not_shared(state: State, a: FormId, b: FormId) {
  require state.is_valid() and a != b

  claim if state.forms.row(a) is some(first)
      and state.forms.row(b) is some(second)
      and first.number() is not none
      and first.number() == second.number() {
    first.birth.order == second.birth.order
      and (first.standing is :duplicate(_) or second.standing is :duplicate(_))
  }
}

pub fn State.form(self, id: FormId) -> Form fails Refusal { @forms.get(id) else fail :no_such_form }

// Returns the form that was issued this number as its own, whatever has happened to it since.
pub fn State.owner(self, serial: Serial) -> FormId fails Refusal {
  @owners.get(serial)?.form else fail :no_such_number
}

// Makes a change, unless it has been made already, and returns the form as it now is.
pub fn State.apply(edit self, change: Change, today: time.Date, quota: Int = office_quota) -> Form
    fails Refusal {
  spec key = (change.id.0, change.id.1, change.revision)
  spec was = (old @forms).row(change.id)
  spec is_new = (old @history).row(key)?.action != change.remembered_as()

  // A request that's accepted is remembered, and sending it again changes nothing.
  claim if succeeds {
    @history.row(key)?.action == change.remembered_as() and @forms.row(change.id) == result
  }

  claim if (old @history).row(key)?.action == change.remembered_as() {
    identical(self, old self) and succeeds == (was is not none)
  }

  claim if not is_new and (old self).is_valid() { succeeds }

  // Any other request is accepted unless there's a reason to refuse it, and then that's the one
  // given.
  claim if is_new and (old self).is_valid() {
    match (old self).refusal(change, today, quota) {
      some(reason) => fails reason
      none => succeeds and result.revision == change.revision + 1
    }
  }

  // A refusal changes nothing, and no request changes a form other than its own.
  claim if fails { identical(self, old self) }
  claim @forms.differs_only_at(old @forms, change.id)

  // An accepted change adds one entry to the history, with its day and the standing that it left.
  claim @history.differs_only_at(old @history, key)
  claim if succeeds and is_new {
    (old @history).row(key) is none
      and @history.row(key)
        == Entry { action: change.remembered_as(), day: today, standing: result.standing }
  }

  // Each accepted change adds one to its own office's count, which becomes the form's mark. So a
  // form that changes is above every mark that its office has been told.
  claim if succeeds and is_new { result.mark == (old self).change_count(change.id.0) + 1 }
  claim every office: Code {
    added = if succeeds and is_new and office == change.id.0 { 1 } else { 0 }
    @change_count(office) == (old self).change_count(office) + added
  }

  // No request gives a form a date that's impossible for a birth.
  claim if succeeds and was?.birth.date != result.birth.date {
    result.birth.date.year >= 1900 and result.birth.date <= today
  }

  // Only a registrar merges a form, or lets it out of review.
  claim if succeeds and change.action is not :decide(_, _) and result != was {
    result.standing is :held
      or (result.standing is :issued and (was is none or was?.standing == :issued))
  }

  // If an office's request leaves a form's details as they were, it leaves the whole form alone, so
  // it can't put its number in doubt.
  claim if change.action is not :decide(_, _) {
    every id: FormId {
      if (old @forms).row(id) is some(form) and @forms.row(id)?.birth == form.birth {
        @forms.row(id) == form
      }
    }
  }

  // Only a registrar changes a rejected form.
  claim if change.action is not :decide(_, _) {
    every id: FormId {
      if (old @forms).row(id) is some(form) and form.standing is :rejected {
        @forms.row(id) == form
      }
    }
  }

  // A new form is saved as it was sent. It's held if it resembles another, and otherwise issued.
  claim if succeeds and was is none { change.action == :register(result.birth) }
  claim if succeeds and was is none {
    if (old self).has_lookalike(change.id, result.birth, none) {
      result.standing is :held and result.serial is none
    } else {
      result.standing is :issued and result.serial == (old self).next_serial()
    }
  }

  // So is a correction, but it also holds a form that wasn't issued, or whose number or merges are
  // in doubt.
  claim if succeeds and is_new and change.action is :correct(birth) {
    was is some(form)
      and result.birth == birth
      and result.serial == form.serial
      and if form.standing is not :issued
          or (old self).has_lookalike(change.id, birth, form)
          or not resembles(form.granted_birth(), birth)
          or ((old self).is_merged_into(form) and casts_doubt_on_merges(form.birth, birth)) {
            result.standing is :held
          } else {
            result.standing is :issued
          }
  }

  // A decision does what the registrar asked, and leaves the form's details alone.
  claim if succeeds and is_new and change.action is :decide(_, decision) {
    was?.birth == result.birth and match decision {
      :new => result.standing is :issued
        and result.number() == (was?.serial else (old self).next_serial())
      :same(serial, _) => result.standing is :duplicate(_) and result.number() == serial
      :reject => result.standing is :rejected and result.number() is none
    }
  }

  // A form is never given the number of another that has changed since the registrar saw it.
  claim if succeeds and is_new and (old self).is_valid() and result.standing is :duplicate(given) {
    every other: FormId {
      if @forms.row(other) is some(form) and form.serial == given {
        change.action is :decide(_, :same(_, seen)) and form.revision == seen
      }
    }
  }

  // Nor is it given the number of a child that it has nothing in common with.
  claim if succeeds and is_new and (old self).is_valid() and result.number() is some(given) {
    every other: FormId {
      if @forms.row(other) is some(form) and form.serial == given {
        have_something_in_common(form.birth, result.birth)
      }
    }
  }

  // Whoever sends it, no request issues a form while another issued one is plainly that child's.
  claim if succeeds and is_new and result.standing is :issued {
    not (old self).is_issued_elsewhere(change.id, result.birth)
  }

  // Whatever an office sends, it can't bring about two issued forms that may be one child's.
  claim if succeeds
      and is_new
      and change.action is not :decide(_, _)
      and result.standing is :issued {
    every other: FormId {
      if other != change.id and @forms.row(other) is some(form) and form.standing is :issued {
        not resembles(form.birth, result.birth)
      }
    }
  }

  // Nor can it give a rejected birth a number. A form that has one and may be that birth's had the
  // same number before, and could be taken for that birth then too.
  claim if succeeds and change.action is not :decide(_, _) and result.number() is not none {
    every other: FormId {
      if @forms.row(other) is some(rejected)
          and rejected.standing is :rejected
          and resembles(result.birth, rejected.birth) {
        was is some(form)
          and form.number() == result.number()
          and resembles(form.birth, rejected.birth)
      }
    }
  }

  // Nor can it put another child under a number that forms share, in however many steps.
  claim if succeeds and (old self).is_valid() and change.action is not :decide(_, _) {
    every other: FormId {
      if other != change.id
          and result.number() is not none
          and @forms.row(other)?.number() == result.number() {
        was is some(form)
          and form.number() == result.number()
          and form.birth.date == result.birth.date
          and form.birth.mother == result.birth.mother
          and form.birth.father == result.birth.father
      }
    }
  }

  // Only filing a form or deciding it NEW says which birth its number is for. However many
  // corrections follow, it resembles that birth for as long as it's issued.
  claim if succeeds and is_new {
    if change.action is :register(_) | :decide(_, :new) {
      result.granted_birth() == result.birth
    } else {
      was is some(form) and result.granted_birth() == form.granted_birth()
    }
  }

  claim if (old self).resembles_granted_births() { @resembles_granted_births() }

  // A number that leads to a form goes on leading to it.
  claim every id: FormId, serial: Serial {
    if (old self).was_issued(id, serial) { @was_issued(id, serial) }
  }

  claim if (old self).is_valid() { @is_valid() }
  claim if (old self).is_valid() and (old self).has_sound_marks() { @has_sound_marks() }
  claim if (old self).is_valid() and (old self).has_whole_history() and change.skips_no_revision() {
    @has_whole_history()
  }

  Change { id, revision, action } = change
  saved = action.saved()
  if @history.get((id.0, id.1, revision))?.action == saved { return @form(id) }

  // These come second, so that a retransmission is answered even if it would now be refused.
  if action is :register(birth) | :correct(birth) {
    if birth.date > today { fail :future_date }
    if birth.date < earliest_birth_date { fail :old_date }
    if @history.count_under(id.0) >= quota { fail :full }
  }

  var form = match action {
    :register(birth) => @register(id, birth)
    :correct(birth) => @correct(id, @form_at(id, revision), birth)
    :decide(_, decision) => @decide(id, @form_at(id, revision), decision)
  }

  form.revision = revision + 1
  form.mark = @latest_mark(id.0) + 1

  // So the insert can't panic, which would refuse the request without breaking a claim.
  prove if (old self).is_valid() { @history.row(key) is none }
  @history.insert((id.0, id.1, revision), Entry {
    action: saved,
    day: today,
    standing: form.standing,
  })

  @forms.put(id, form)
  form
}

// Nobody can change a form without having seen its latest revision.
fn State.form_at(self, id: FormId, revision: Revision) -> Form fails Refusal {
  form = @form(id)
  if form.revision != revision { fail :stale }
  form
}

fn State.register(edit self, id: FormId, birth: Birth) -> Form fails Refusal {
  if @forms.has(id) { fail :form_in_use }
  held = Form { birth, standing: :held, serial: none, revision: 0 }
  if @is_suspected(id, birth, none) { held } else { @issue(id, held) }
}

// A correction can put a form under review, but never takes it out.
fn State.correct(self, id: FormId, form: Form, birth: Birth) -> Form fails Refusal {
  has_duplicates = @has_duplicates(form)
  if has_duplicates and birth.order != form.birth.order { fail :has_duplicates }
  if form.standing is :rejected { fail :form_rejected }
  if birth == form.birth { fail :no_change }

  // Comparing with the latest details would let small corrections add up to another child.
  granted_birth = form.granted_birth()
  stays_issued = form.standing is :issued
    and resembles(granted_birth, birth)
    and (not has_duplicates or keeps_merges_trusted(form.birth, birth))
    and not @is_suspected(id, birth, form)
  standing: Standing = if stays_issued { :issued } else { :held }
  Form { ..form, birth, standing, granted_birth_if_corrected: granted_birth }
}

// Returns whether the forms that were merged with one can still be taken for its child after this
// correction, which is when it only moves the birth of a known parent's child. Resembling isn't
// enough, since small changes add up.
fn keeps_merges_trusted(was: Birth, now: Birth) -> Bool {
  was == now or (was.named() is not :neither and Birth { ..was, place: now.place } == now)
}

// A merge takes less than resembling, since a wrong year or a mistyped parent is how a second
// report comes to be missed.
fn share_a_parent_or_date_and_place(a: Birth, b: Birth) -> Bool {
  share_a_parent(a, b) or (a.date == b.date and a.place == b.place)
}

fn State.decide(edit self, id: FormId, form: Form, decision: Decision) -> Form fails Refusal {
  match decision {
    :new => @issue(id, Form { ..form, granted_birth_if_corrected: none })
    :same(serial, original_revision) => {
      owner = @owner(serial)
      original = @form(owner)
      if owner == id or original.standing is not :issued { fail :no_such_number }
      if original.revision != original_revision { fail :stale }
      if original.birth.order != form.birth.order { fail :other_order }
      if @has_duplicates(form) { fail :has_duplicates }
      if not share_a_parent_or_date_and_place(original.birth, form.birth) { fail :unrelated }
      Form { ..form, standing: :duplicate(serial) }
    }
    :reject => {
      if @has_duplicates(form) { fail :has_duplicates }
      Form { ..form, standing: :rejected }
    }
  }
}

fn State.is_suspected(self, id: FormId, birth: Birth, correcting: Form?) -> Bool {
  claim result == @has_lookalike(id, birth, correcting)

  search = Search { id, birth, correcting, limit: 1, any_will_do: true }
  not search.run(@forms).is_empty()
}

// Returns whether other forms have been given this one's number.
fn State.has_duplicates(self, form: Form) -> Bool {
  claim result == @is_merged_into(form)

  form.serial is some(serial) and @forms.count_by(it => it.original, serial) > 0
}

// Returns whether another form is issued that's plainly this child's. It visits at most two.
fn State.has_another_number(self, id: FormId, birth: Birth) -> Bool {
  claim result == @is_issued_elsewhere(id, birth)

  mother = birth.mother else return false
  for row in @forms.all_with_key(it => it.issued, (mother, birth.date, birth.order)) {
    if row.key() != id { return true }
  }

  false
}

// Returns the form with a number of its own, which is the one that it had before, if any.
fn State.issue(edit self, id: FormId, form: Form) -> Form fails Refusal {
  claim if succeeds {
    result.number() == (form.serial else (old self).next_serial())
  }

  // A new serial is chosen before the check, since `full` ranks before `already_issued`. It's taken
  // only after the check, since a refusal has to change nothing.
  serial = form.serial else Serial.of(number.first_serial + @owners.size()) else fail :full
  if @has_another_number(id, form.birth) { fail :already_issued }
  if form.serial is none {
    // The next serial is always free, so this insert can't panic.
    prove if @is_valid() { @owners.row(serial) is none }
    @owners.insert(serial, Owner { form: id })
  }

  Form { ..form, standing: :issued, serial }
}
