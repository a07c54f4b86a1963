// Rejecting a form. `correct` then refuses to change it, and the search still finds it, so a form
// that resembles it is held.
part of state

fn State.reject(self, form: Form) -> Form fails Refusal {
  if @has_duplicates(form) { fail :has_duplicates }
  Form { ..form, standing: :rejected }
}

// What `apply` does to rejected forms, whatever the request. This is only proved, and never run.
fn State.claims_on_rejections(edit self, change: Change, today: time.Date, quota: Int) -> Form
    fails Refusal {
  spec was = (old @forms).row(change.id)

  // Only a registrar changes a rejected form.
  claim if change.action is not :decide(_, _) {
    every id: FormId {
      if (old @forms).row(id) is some(form) and form.standing is :rejected {
        @forms.row(id) == form
      }
    }
  }

  // No office can give a rejected birth a number. A form that has one and may be that birth's had
  // the same number before, and could be taken for that birth then too.
  claim if succeeds and change.action is not :decide(_, _) and result.number() is not none {
    every other: FormId {
      if @forms.row(other) is some(rejected)
          and rejected.standing is :rejected
          and resembles(result.birth, rejected.birth) {
        was is some(form)
          and form.number() == result.number()
          and resembles(form.birth, rejected.birth)
      }
    }
  }

  @apply(change, today, quota)
}
