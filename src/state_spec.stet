// The terms that the register's claims use. They're written from README.md and read the rows
// themselves, so a slip in an index or a search can't change a claim along with the code.
part of state

// Whether another form resembles this birth, and has been neither rejected nor merged into
// `serial`.
spec fn State.has_lookalike(self, id: FormId, birth: Birth, serial: Serial?) -> Bool {
  any other: FormId {
    other != id
      and @forms.row(other) is some(form)
      and form.standing is not :rejected
      and not (form.standing is :duplicate(given) and given == serial)
      and resembles(birth, form.birth)
  }
}

// Whether any form has been given this one's number as a duplicate.
spec fn State.is_merged_into(self, form: Form) -> Bool {
  any other: FormId {
    @forms.row(other) is some(row) and row.standing is :duplicate(given) and given == form.serial
  }
}
