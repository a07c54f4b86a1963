// Giving a form a number of its own, and finding the form that has a number.
part of state

// Returns the form with a number of its own, which is the one that it had before, if any.
fn State.issue(edit self, id: FormId, form: Form) -> Form fails Refusal {
  claim if succeeds {
    result.number() == (form.serial else (old self).next_serial())
  }

  // A new serial is chosen before the check, since `full` ranks before `already_issued`. It's taken
  // only after the check, since a refusal has to change nothing.
  serial = form.serial else Serial.of(number.first_serial + @owners.size()) else fail :full
  if @has_another_number(id, form.birth) { fail :already_issued }
  if form.serial is none {
    // The next serial is always free, so this insert can't panic.
    prove if @is_valid() { @owners.row(serial) is none }
    @owners.insert(serial, Owner { form: id })
  }

  Form { ..form, standing: :issued, serial }
}

// Returns whether another form is issued that's plainly this child's. It visits at most two.
fn State.has_another_number(self, id: FormId, birth: Birth) -> Bool {
  claim result == @is_issued_elsewhere(id, birth)

  mother = birth.mother else return false
  for row in @forms.all_with_key(it => it.issued, (mother, birth.date, birth.order)) {
    if row.key() != id { return true }
  }

  false
}

// Returns the form that was issued this number as its own, whatever has happened to it since.
pub fn State.owner(self, serial: Serial) -> FormId fails Refusal {
  @owners.get(serial)?.form else fail :no_such_number
}

// What `apply` does to numbers, whatever the request. This is only proved, and never run.
fn State.claims_on_numbers(edit self, change: Change, today: time.Date, quota: Int) -> Form
    fails Refusal {
  spec is_new = (old self).is_new(change)

  // Whoever sends it, no request issues a form while another issued one is plainly that child's.
  claim if succeeds and is_new and result.standing is :issued {
    not (old self).is_issued_elsewhere(change.id, result.birth)
  }

  // Whatever an office sends, it can't bring about two issued forms that may be one child's.
  claim if succeeds
      and is_new
      and change.action is not :decide(_, _)
      and result.standing is :issued {
    every other: FormId {
      if other != change.id and @forms.row(other) is some(form) and form.standing is :issued {
        not resembles(form.birth, result.birth)
      }
    }
  }

  // A number that leads to a form goes on leading to it.
  claim every id: FormId, serial: Serial {
    if (old self).was_issued(id, serial) { @was_issued(id, serial) }
  }

  @apply(change, today, quota)
}
