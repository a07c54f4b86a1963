// The one way to change the register. It answers a retransmission, and passes any other request to
// the rule for its action. The claims on each rule are in that rule's file.
part of state

// The most revisions that an office's forms may have in all, so that one office can't fill the
// store.
const office_quota = 200_000

// `original_revision` is the revision at which the registrar saw the form that has the number.
pub type Decision =
  | new                                        // It's a birth of its own.
  | same(Serial, original_revision: Revision)  // It's another report of this number's birth.
  | reject                                     // It shouldn't be registered.

pub type Action = register(Birth) | correct(Birth) | decide(registrar: Code, decision: Decision)

// A request to take a form from `revision` to the next one. A new form starts from 0.
pub data Change { id: FormId, revision: Revision, action: Action }

// Why a request changed nothing. README.md explains each.
pub type Refusal =
  | form_in_use
  | no_such_form
  | stale
  | no_such_number
  | other_order
  | has_duplicates
  | future_date
  | old_date
  | full
  | no_such_mark
  | unrelated
  | already_issued
  | form_rejected
  | no_change

// Makes a change, unless it has been made already, and returns the form as it now is.
pub fn State.apply(edit self, change: Change, today: time.Date, quota: Int = office_quota) -> Form
    fails Refusal {
  spec key = (change.id.0, change.id.1, change.revision)
  spec is_new = (old self).is_new(change)

  // A request that's accepted is remembered, and sending it again changes nothing.
  claim if succeeds {
    @history.row(key)?.action == change.remembered_as() and @forms.row(change.id) == result
  }

  claim if not is_new {
    identical(self, old self) and succeeds == ((old @forms).row(change.id) is not none)
  }

  claim if not is_new and (old self).is_valid() { succeeds }

  // Any other request is accepted unless there's a reason to refuse it, and then that's the one
  // given.
  claim if is_new and (old self).is_valid() {
    match (old self).refusal(change, today, quota) {
      some(reason) => fails reason
      none => succeeds and result.revision == change.revision + 1
    }
  }

  // A refusal changes nothing, and no request changes a form other than its own.
  claim if fails { identical(self, old self) }
  claim @forms.differs_only_at(old @forms, change.id)

  // Every change keeps the invariants in state_spec.stet.
  claim if (old self).is_valid() { @is_valid() }
  claim if (old self).resembles_granted_births() { @resembles_granted_births() }
  claim if (old self).is_valid() and (old self).has_sound_marks() { @has_sound_marks() }
  claim if (old self).is_valid() and (old self).has_whole_history() and change.skips_no_revision() {
    @has_whole_history()
  }

  Change { id, revision, action } = change
  saved = action.saved()
  if @history.get((id.0, id.1, revision))?.action == saved { return @form(id) }

  // These come second, so that a retransmission is answered even if it would now be refused.
  if action is :register(birth) | :correct(birth) {
    check_date(birth, today)
    if @history.count_under(id.0) >= quota { fail :full }
  }

  var form = match action {
    :register(birth) => @register(id, birth)
    :correct(birth) => @correct(id, @form_at(id, revision), birth)
    :decide(_, decision) => @decide(id, @form_at(id, revision), decision)
  }

  form.revision = revision + 1
  form.mark = @latest_mark(id.0) + 1

  // So the insert can't panic, which would refuse the request without breaking a claim.
  prove if (old self).is_valid() { @history.row(key) is none }
  @history.insert((id.0, id.1, revision), Entry {
    action: saved,
    day: today,
    standing: form.standing,
  })

  @forms.put(id, form)
  form
}

// Nobody can change a form without having seen its latest revision.
fn State.form_at(self, id: FormId, revision: Revision) -> Form fails Refusal {
  form = @form(id)
  if form.revision != revision { fail :stale }
  form
}

fn Action.saved(self) -> SavedAction {
  match self {
    :register(birth) => :register(birth)
    :correct(birth) => :correct(birth)
    :decide(registrar, :new) => :decide(registrar, :new)
    :decide(registrar, :same(serial, _)) => :decide(registrar, :same(serial))
    :decide(registrar, :reject) => :decide(registrar, :reject)
  }
}
