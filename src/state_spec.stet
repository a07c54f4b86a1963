// The terms that the register's claims use. They're written from README.md and read the rows
// themselves, so a slip in an index or a search can't change a claim along with the code.
part of state

// ## The invariants
// A new register has these, and every change keeps them, as state.stet claims.

// `owners` agrees with the forms, and a duplicate has the birth order of its number's owner. The
// serials in use are those below the next, and each form's next place in the history is free.
pub spec fn State.is_valid(self) -> Bool {
  (every serial: Serial {
    match @owners.row(serial) {
      some(owner) => @forms.row(owner.form)?.serial == serial and serial < @next_serial()
      none => serial >= @next_serial()
    }
  })
    and (every office: Code, form_number: FormNumber, revision: Revision {
      if @history.row((office, form_number, revision)) is not none {
        @forms.row((office, form_number)) is some(form) and revision < form.revision
      }
    })
    and every id: FormId {
      if @forms.row(id) is some(form) {
        (if form.serial is some(serial) { @owners.row(serial)?.form == id })
          and if form.standing is :duplicate(serial) {
            @owners.row(serial) is some(owner)
              and @forms.row(owner.form)?.birth.order == form.birth.order
          }
      }
    }
}

// Each form has a mark that its office's count has reached, and that none of its other forms has.
spec fn State.has_sound_marks(self) -> Bool {
  (every id: FormId {
    if @forms.row(id) is some(form) { 1 <= form.mark <= @change_count(id.0) }
  })
    and every a: FormId, b: FormId {
      if a != b and a.0 == b.0 and @forms.row(a) is some(first) and @forms.row(b) is some(second) {
        first.mark != second.mark
      }
    }
}

// Each revision has an entry. If that says "issued", the form has its number for good, so the line
// that HISTORY words from the two never changes.
spec fn State.has_whole_history(self) -> Bool {
  every office: Code, form_number: FormNumber, revision: Revision {
    if @forms.row((office, form_number)) is some(form) and revision < form.revision {
      @history.row((office, form_number, revision)) is some(entry)
        and if entry.standing == :issued { form.serial is not none }
    }
  }
}

// Each issued form resembles the birth that its number was last granted for.
spec fn State.resembles_granted_births(self) -> Bool {
  every id: FormId {
    if @forms.row(id) is some(form) and form.standing is :issued {
      resembles(form.granted_birth(), form.birth)
    }
  }
}

// ## Other terms

// Whether another form resembles this birth. For a correction, `was` is the form just before it,
// and that leaves out the forms that are merged with it, and the rejected ones that it resembled.
spec fn State.has_lookalike(self, id: FormId, birth: Birth, was: Form?) -> Bool {
  any other: FormId {
    other != id
      and @forms.row(other) is some(form)
      and not (form.standing is :duplicate(given) and given == was?.serial)
      and not (form.standing is :rejected and was is some(own) and resembles(own.birth, form.birth))
      and resembles(birth, form.birth)
  }
}

// Whether another form is issued with this birth's known mother, date and birth order.
spec fn State.is_issued_elsewhere(self, id: FormId, birth: Birth) -> Bool {
  any other: FormId {
    other != id
      and @forms.row(other) is some(form)
      and form.standing is :issued
      and birth.mother is not none
      and form.birth.mother == birth.mother
      and form.birth.date == birth.date
      and form.birth.order == birth.order
  }
}

// Whether these are two forms, and they resemble each other.
pub spec fn State.are_alike(self, id: FormId, other: FormId) -> Bool {
  other != id
    and @forms.row(id) is some(own)
    and @forms.row(other) is some(form)
    and resembles(own.birth, form.birth)
}

// Whether any form has been given this one's number as a duplicate.
spec fn State.is_merged_into(self, form: Form) -> Bool {
  any other: FormId {
    @forms.row(other) is some(row) and row.standing is :duplicate(given) and given == form.serial
  }
}

// Whether a correction changes the date or a parent, or the place of a form that names no parent.
spec fn casts_doubt_on_merges(was: Birth, now: Birth) -> Bool {
  was.date != now.date
    or was.mother != now.mother
    or was.father != now.father
    or (was.place != now.place and was.mother is none and was.father is none)
}

// Whether one known parent is on both, in either position, or they have both one date and one
// place.
spec fn have_something_in_common(a: Birth, b: Birth) -> Bool {
  (a.mother is not none and (a.mother == b.mother or a.mother == b.father))
    or (a.father is not none and (a.father == b.mother or a.father == b.father))
    or (a.date == b.date and a.place == b.place)
}

// Serials count up, and none is skipped.
pub spec fn State.next_serial(self) -> Int { 1_000_000_001 + @owners.count_in(:all) }

// A new form starts from 0. Any other change is refused unless it names the form's revision.
pub spec fn Change.skips_no_revision(self) -> Bool { @action is not :register(_) or @revision == 0 }

// What makes two requests for one revision of a form the same. The revision after SAME's number
// doesn't count.
spec fn Change.remembered_as(self) -> SavedAction {
  match @action {
    :register(birth) => :register(birth)
    :correct(birth) => :correct(birth)
    :decide(registrar, decision) => :decide(registrar, match decision {
      :new => :new
      :same(serial, _) => :same(serial)
      :reject => :reject
    })
  }
}

// Whether a request isn't a retransmission.
spec fn State.is_new(self, change: Change) -> Bool {
  @history.row((change.id.0, change.id.1, change.revision))?.action != change.remembered_as()
}

// How many changes to this office's forms have been accepted.
pub spec fn State.change_count(self, office: Code) -> Int { @history.count_in(:under(office)) }

// Why a request that isn't a retransmission has to be refused, or none if it has to be accepted.
spec fn State.refusal(self, change: Change, today: time.Date, quota: Int) -> Refusal? {
  id = change.id
  if change.action is :register(birth) | :correct(birth) {
    if birth.date > today { return :future_date }
    if birth.date.year < 1900 { return :old_date }
    if @history.count_in(:under(id.0)) >= quota { return :full }
  }

  has_run_out = @next_serial() > 9_999_999_999
  if change.action is :register(birth) {
    if @forms.row(id) is not none { return :form_in_use }
    return if has_run_out and not @has_lookalike(id, birth, none) { :full } else { none }
  }

  form = @forms.row(id) else return :no_such_form
  if form.revision != change.revision { return :stale }
  match change.action {
    :register(_) => none
    :correct(birth) => {
      if @is_merged_into(form) and birth.order != form.birth.order { return :has_duplicates }
      if form.standing is :rejected { return :form_rejected }
      if birth == form.birth { :no_change } else { none }
    }
    :decide(_, :new) => {
      if has_run_out and form.serial is none { return :full }
      if @is_issued_elsewhere(id, form.birth) { :already_issued } else { none }
    }
    :decide(_, :reject) => if @is_merged_into(form) { :has_duplicates } else { none }
    :decide(_, :same(serial, original_revision)) => {
      if not any other: FormId { other != id and @is_issued(other, serial) } {
        return :no_such_number
      }

      if any other: FormId {
        @is_issued(other, serial) and @forms.row(other)?.revision != original_revision
      } {
        return :stale
      }

      if any other: FormId {
        @is_issued(other, serial) and @forms.row(other)?.birth.order != form.birth.order
      } {
        return :other_order
      }

      if @is_merged_into(form) { return :has_duplicates }
      if any other: FormId {
        @is_issued(other, serial)
          and @forms.row(other) is some(original)
          and not have_something_in_common(original.birth, form.birth)
      } {
        return :unrelated
      }

      none
    }
  }
}

spec fn State.is_issued(self, id: FormId, serial: Serial) -> Bool {
  @forms.row(id) is some(form) and form.standing is :issued and form.serial == serial
}

// Whether the form was issued this number as its own, whatever its standing is now.
pub spec fn State.was_issued(self, id: FormId, serial: Serial) -> Bool {
  @forms.row(id)?.serial == serial
}

spec fn is_same_but_for_first_mark(was: Form?, now: Form?) -> Bool {
  was == now
    or (was is some(unmarked) and now is some(marked) and unmarked == Form { ..marked, mark: 0 })
}
