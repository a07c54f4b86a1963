// Merging a second report with the form that has the number, which the two then share.
part of state

fn State.merge(self, id: FormId, form: Form, serial: Serial, original_revision: Revision) -> Form
    fails Refusal {
  owner = @owner(serial)
  original = @form(owner)
  if owner == id or original.standing is not :issued { fail :no_such_number }
  if original.revision != original_revision { fail :stale }
  if original.birth.order != form.birth.order { fail :other_order }
  if @has_duplicates(form) { fail :has_duplicates }
  if not share_a_parent_or_date_and_place(original.birth, form.birth) { fail :unrelated }
  Form { ..form, standing: :duplicate(serial) }
}

// A merge takes less than resembling, since a wrong year or a mistyped parent is how a second
// report comes to be missed.
fn share_a_parent_or_date_and_place(a: Birth, b: Birth) -> Bool {
  share_a_parent(a, b) or (a.date == b.date and a.place == b.place)
}

// Returns whether other forms have been given this one's number.
fn State.has_duplicates(self, form: Form) -> Bool {
  claim result == @is_merged_into(form)

  form.serial is some(serial) and @forms.count_by(it => it.original, serial) > 0
}

// Returns whether the forms that were merged with one can still be taken for its child after this
// correction, which is when it only moves the birth of a known parent's child. Resembling isn't
// enough, since small changes add up.
fn keeps_merges_trusted(was: Birth, now: Birth) -> Bool {
  was == now or (was.named() is not :neither and Birth { ..was, place: now.place } == now)
}

// What `apply` does to shared numbers, whatever the request. This is only proved, and never run.
fn State.claims_on_merges(edit self, change: Change, today: time.Date, quota: Int) -> Form
    fails Refusal {
  spec was = (old @forms).row(change.id)
  spec is_new = (old self).is_new(change)

  // A form is never given the number of another that has changed since the registrar saw it.
  claim if succeeds and is_new and (old self).is_valid() and result.standing is :duplicate(given) {
    every other: FormId {
      if @forms.row(other) is some(form) and form.serial == given {
        change.action is :decide(_, :same(_, seen)) and form.revision == seen
      }
    }
  }

  // A form is never given the number of a child that it has nothing in common with.
  claim if succeeds and is_new and (old self).is_valid() and result.number() is some(given) {
    every other: FormId {
      if @forms.row(other) is some(form) and form.serial == given {
        have_something_in_common(form.birth, result.birth)
      }
    }
  }

  // No office can put another child under a number that forms share, in however many steps.
  claim if succeeds and (old self).is_valid() and change.action is not :decide(_, _) {
    every other: FormId {
      if other != change.id
          and result.number() is not none
          and @forms.row(other)?.number() == result.number() {
        was is some(form)
          and form.number() == result.number()
          and form.birth.date == result.birth.date
          and form.birth.mother == result.birth.mother
          and form.birth.father == result.birth.father
      }
    }
  }

  @apply(change, today, quota)
}

// Two forms have one number only if they have one birth order, and a registrar merged one of them.
pub proof fn numbers_are_not_shared(state: State, a: FormId, b: FormId) {
  require state.is_valid() and a != b

  claim if state.forms.row(a) is some(first)
      and state.forms.row(b) is some(second)
      and first.number() is not none
      and first.number() == second.number() {
    first.birth.order == second.birth.order
      and (first.standing is :duplicate(_) or second.standing is :duplicate(_))
  }
}
