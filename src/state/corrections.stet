// An office's correction of its form, and when that holds the form.
part of state

// A correction can put a form under review, but never takes it out.
fn State.correct(self, id: FormId, form: Form, birth: Birth) -> Form fails Refusal {
  has_duplicates = @has_duplicates(form)
  if has_duplicates and birth.order != form.birth.order { fail :has_duplicates }
  if form.standing is :rejected { fail :form_rejected }
  if birth == form.birth { fail :no_change }

  // Comparing with the latest details would let small corrections add up to another child.
  granted_birth = form.granted_birth()
  stays_issued = form.standing is :issued
    and resembles(granted_birth, birth)
    and (not has_duplicates or keeps_merges_trusted(form.birth, birth))
    and not @is_suspected(id, birth, form)
  standing: Standing = if stays_issued { :issued } else { :held }
  Form { ..form, birth, standing, granted_birth_if_corrected: granted_birth }
}

// What `apply` does to a form's details, whatever the request. This is only proved, and never run.
fn State.claims_on_corrections(edit self, change: Change, today: time.Date, quota: Int) -> Form
    fails Refusal {
  spec was = (old @forms).row(change.id)
  spec is_new = (old self).is_new(change)

  // A correction is saved as it was sent. It holds a form that wasn't issued, that now resembles
  // another, or whose number or merges are in doubt. Any other stays issued.
  claim if succeeds and is_new and change.action is :correct(birth) {
    was is some(form)
      and result.birth == birth
      and result.serial == form.serial
      and if form.standing is not :issued
          or (old self).has_lookalike(change.id, birth, form)
          or not resembles(form.granted_birth(), birth)
          or ((old self).is_merged_into(form) and casts_doubt_on_merges(form.birth, birth)) {
            result.standing is :held
          } else {
            result.standing is :issued
          }
  }

  // If an office's request leaves a form's details as they were, it leaves the whole form alone, so
  // it can't put its number in doubt.
  claim if change.action is not :decide(_, _) {
    every id: FormId {
      if (old @forms).row(id) is some(form) and @forms.row(id)?.birth == form.birth {
        @forms.row(id) == form
      }
    }
  }

  // Only filing a form or deciding it NEW says which birth its number is for. However many
  // corrections follow, it resembles that birth for as long as it's issued.
  claim if succeeds and is_new {
    if change.action is :register(_) | :decide(_, :new) {
      result.granted_birth() == result.birth
    } else {
      was is some(form) and result.granted_birth() == form.granted_birth()
    }
  }

  @apply(change, today, quota)
}
