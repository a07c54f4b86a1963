// The lists that a registrar works from, for QUEUE and MATCHES.
part of state

// Lists up to `limit` held forms in order, from just past `after`.
pub fn State.held(self, after: FormId?, limit: Size) -> List<FormId> {
  @forms.all_by(it => it.held).after(after).limit(limit).keys()
}

// Lists up to `limit` of the forms that this one may duplicate or that are merged with it, in
// order, from just past `after`.
pub fn State.matches(self, id: FormId, after: FormId?, limit: Size) -> List<FormId> fails Refusal {
  claim succeeds == (@forms.row(id) is not none)
  claim if succeeds {
    every other in result { @forms.row(other) is not none }
  }

  // A first page that isn't full has every form that resembles this one, whatever its standing.
  claim if succeeds and after is none and result.size < limit {
    every other: FormId {
      if @are_alike(id, other) { result.has(other) }
    }
  }

  form = @form(id)
  var found = Search { id, birth: form.birth, after, limit }.run(@forms)
  if form.serial is some(serial) {
    found += @forms.all_with_key(it => it.original, serial).after(after).limit(limit).keys()
  }

  found.sort()
  found.dedup()
  found.truncate(limit)
  found
}
