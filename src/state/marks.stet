// Each office's count of its changes, and the list of its changed forms for CHANGES.
part of state

// Each accepted change is one row of the history, so that's the office's count.
fn State.latest_mark(self, office: Code) -> Mark { @history.count_under(office) }

// What `apply` does to marks, whatever the request. This is only proved, and never run.
fn State.claims_on_marks(edit self, change: Change, today: time.Date, quota: Int) -> Form
    fails Refusal {
  spec is_new = (old self).is_new(change)

  // Each accepted change adds one to its own office's count, which becomes the form's mark. So a
  // form that changes is above every mark that its office has been told.
  claim if succeeds and is_new { result.mark == (old self).change_count(change.id.0) + 1 }
  claim every office: Code {
    added = if succeeds and is_new and office == change.id.0 { 1 } else { 0 }
    @change_count(office) == (old self).change_count(office) + added
  }

  @apply(change, today, quota)
}

// Lists up to `limit` of an office's forms whose marks are above `after`, lowest first.
pub fn State.changes(self, office: Code, after: Mark, limit: u8) -> List<(FormId, Form)>
    fails Refusal {
  claim if after > @change_count(office) { fails :no_such_mark } else { succeeds }

  // It lists only that office's forms, as they stand, in order.
  claim if succeeds {
    result.size <= limit
      and (every (id, form) in result {
        id.0 == office and @forms.row(id) == form and form.mark > after
      })
      and every i in 0..result.size, j in 0..i { result[j].1.mark <= result[i].1.mark }
  }

  // A form that it leaves out is on a later page, for an office that asks after a mark in this one.
  claim if succeeds {
    every id: FormId {
      if id.0 == office
          and @forms.row(id) is some(form)
          and form.mark > after
          and not result.has((id, form)) {
        result.size == limit
          and if @has_sound_marks() {
            every (_, listed) in result { listed.mark < form.mark }
          }
      }
    }
  }

  if after > @latest_mark(office) { fail :no_such_mark }
  marked_after(@forms, office, after, limit)
}

// Returns the first `limit` of an office's forms whose marks are above `after`.
fn marked_after(forms: Forms, office: Code, after: Mark, limit: u8) -> List<(FormId, Form)> {
  claim result.size <= limit
  claim every (id, form) in result {
    id.0 == office and forms.row(id) == form and form.mark > after
  }

  claim every i in 0..result.size, j in 0..i { result[j].1.mark <= result[i].1.mark }
  claim every id: FormId {
    if id.0 == office
        and forms.row(id) is some(form)
        and form.mark > after
        and not result.has((id, form)) {
      result.size == limit and every (_, listed) in result { listed.mark <= form.mark }
    }
  }

  walk = forms.all_by(it => it.mark).under(office).after((office, after))

  // The index has each marked form under its mark, so the walk reaches every form that's wanted.
  spec wanted = walk.plan.rows
  prove every id: FormId {
    if forms.row(id) is some(form) and form.mark > 0 {
      forms.rows_with(it => it.mark, (id.0, form.mark)).get(id) is not none
    }
  }

  prove every id: FormId {
    if id.0 == office and forms.row(id) is some(form) and form.mark > after {
      wanted.get(id) is not none
    }
  }

  page = walk.limit(limit).to_list()

  // The page follows the index, so it has every form whose mark is below its last one's.
  spec ids = page.map(row => row.0)
  prove every i in 0..page.size {
    forms.row(ids[i]) == page[i].1 and ids[i].0 == office and page[i].1.mark > after
  }

  prove every id: FormId, at: Int {
    if page.size > 0
        and forms.rows_with(it => it.mark, (office, at)).get(id) is not none
        and at > after
        and at < page[page.size - 1].1.mark {
      ids.has(id)
    }
  }

  prove every i in 0..page.size, j in 0..i { page[j].1.mark <= page[i].1.mark }
  prove every id: FormId {
    if wanted.get(id) is not none and page.size < limit { ids.has(id) }
  }

  prove every id: FormId {
    if ids.has(id) and forms.row(id) is some(form) { page.has((id, form)) }
  }

  page
}
