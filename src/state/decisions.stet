// A registrar's decision on a form. numbers.stet, merges.stet and rejections.stet have one kind
// each.
part of state

fn State.decide(edit self, id: FormId, form: Form, decision: Decision) -> Form fails Refusal {
  match decision {
    // The number is now granted for the details that the form has.
    :new => @issue(id, Form { ..form, granted_birth_if_corrected: none })
    :same(serial, original_revision) => @merge(id, form, serial, original_revision)
    :reject => @reject(form)
  }
}

// What `apply` does to a form's standing, whatever the request. This is only proved, and never run.
fn State.claims_on_decisions(edit self, change: Change, today: time.Date, quota: Int) -> Form
    fails Refusal {
  spec was = (old @forms).row(change.id)
  spec is_new = (old self).is_new(change)

  // A decision does what the registrar asked, and leaves the form's details alone.
  claim if succeeds and is_new and change.action is :decide(_, decision) {
    was?.birth == result.birth and match decision {
      :new => result.standing is :issued
        and result.number() == (was?.serial else (old self).next_serial())
      :same(serial, _) => result.standing is :duplicate(_) and result.number() == serial
      :reject => result.standing is :rejected and result.number() is none
    }
  }

  // Only a registrar merges a form, or lets it out of review.
  claim if succeeds and change.action is not :decide(_, _) and result != was {
    result.standing is :held
      or (result.standing is :issued and (was is none or was?.standing == :issued))
  }

  @apply(change, today, quota)
}
