// Filing a new form, which is held if it resembles another.
part of state

// An earlier date is a slip. Older data may have one, so a Birth can still hold it.
const earliest_birth_date = time.Date { year: 1900, month: 1, day: 1 }

// A new form is issued, unless it may be a second report.
fn State.register(edit self, id: FormId, birth: Birth) -> Form fails Refusal {
  if @forms.has(id) { fail :form_in_use }
  held = Form { birth, standing: :held, serial: none, revision: 0 }
  if @is_suspected(id, birth, none) { held } else { @issue(id, held) }
}

// Returns whether another form is a reason to hold this one. `correcting` is the form as it stands,
// if these details are to replace its own.
fn State.is_suspected(self, id: FormId, birth: Birth, correcting: Form?) -> Bool {
  claim result == @has_lookalike(id, birth, correcting)

  suspects = Search { id, birth, correcting, limit: 1, any_will_do: true }.run(@forms)
  not suspects.is_empty()
}

// A correction's date is checked too.
fn check_date(birth: Birth, today: time.Date) fails Refusal {
  if birth.date > today { fail :future_date }
  if birth.date < earliest_birth_date { fail :old_date }
}

// What `apply` does to new forms and to dates, whatever the request. This is only proved, and never
// run.
fn State.claims_on_filing(edit self, change: Change, today: time.Date, quota: Int) -> Form
    fails Refusal {
  spec was = (old @forms).row(change.id)

  // A new form is saved as it was sent. It's held if it resembles another, and otherwise issued.
  claim if succeeds and was is none { change.action == :register(result.birth) }
  claim if succeeds and was is none {
    if (old self).has_lookalike(change.id, result.birth, none) {
      result.standing is :held and result.serial is none
    } else {
      result.standing is :issued and result.serial == (old self).next_serial()
    }
  }

  // No request gives a form a date that's impossible for a birth.
  claim if succeeds and was?.birth.date != result.birth.date {
    result.birth.date.year >= 1900 and result.birth.date <= today
  }

  @apply(change, today, quota)
}
