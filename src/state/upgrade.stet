// Brings data that earlier builds saved up to date.
part of state

pub Entry is store.Row {
  version = 2

  // Older data has just the action, which tells the standing only if it's a decision.
  fn upgrade(take old: SavedAction) -> Entry {
    standing: Standing? = match old {
      :register(_) | :correct(_) => none
      :decide(_, :new) => :issued
      :decide(_, :same(serial)) => :duplicate(serial)
      :decide(_, :reject) => :rejected
    }

    Entry { action: old, day: none, standing }
  }
}

// Gives marks to up to `limit` forms that were saved without, and returns whether any are left.
// They count as if each office's revisions had been made one form after another, so no request may
// be accepted until all have theirs.
pub fn State.mark_old_forms(edit self, limit: Size) -> Bool {
  // It changes nothing but the marks of forms that have none.
  claim identical(self, State { ..old self, forms: @forms })
  claim every id: FormId {
    is_same_but_for_first_mark((old @forms).row(id), @forms.row(id))
  }

  for id in @forms.all_by(it => it.unmarked).limit(limit).keys() {
    mark = @history.all().under(id.0).through(id).count()
    _ = @forms.update(id, form => { form.mark = mark })
  }

  @forms.all_by(it => it.unmarked).count() > 0
}
