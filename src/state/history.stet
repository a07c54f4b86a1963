// A form's history, which has an entry for each revision.
part of state

// Lists up to `limit` of a form's revisions that are above `after`, with what led to each.
pub fn State.past(self, id: FormId, after: Revision, limit: u8) -> List<(Revision, Entry)>
    fails Refusal {
  // It lists just this form's entries, in order, until it's full or has reached the latest.
  claim match @forms.row(id) {
    some(form) => succeeds and result.size == min(max(form.revision - after, 0), limit)
    none => fails :no_such_form
  }

  claim if succeeds {
    every i in 0..result.size {
      result[i].0 == after + i + 1 and @history.row((id.0, id.1, after + i)) == result[i].1
    }
  }

  latest = @form(id).revision
  var page = List<(Revision, Entry)>()
  for revision in after..latest {
    if page.size == limit { break }

    // An entry is kept under the revision that it was applied to.
    entry = @history.get((id.0, id.1, revision)) else panic("every revision has an entry")
    page.push((revision + 1, entry))
  }

  page
}

// What `apply` does to the history, whatever the request. This is only proved, and never run.
fn State.claims_on_history(edit self, change: Change, today: time.Date, quota: Int) -> Form
    fails Refusal {
  spec key = (change.id.0, change.id.1, change.revision)
  spec is_new = (old self).is_new(change)

  // An accepted change adds one entry to the history, with its day and the standing that it left.
  claim @history.differs_only_at(old @history, key)
  claim if succeeds and is_new {
    (old @history).row(key) is none
      and @history.row(key)
        == Entry { action: change.remembered_as(), day: today, standing: result.standing }
  }

  @apply(change, today, quota)
}
