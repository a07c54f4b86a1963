// The search among the forms for reports of the same birth. It looks in two indexes: by each
// parent, and by date and place.
import server/store
import ./birth { Birth, Code, Named, Parent, max_days_apart, resembles }
import ./forms { Form, FormId, Forms, slot_for }

// A search for other forms that may be reports of this birth.
pub data Search {
  id: FormId,
  birth: Birth,
  correcting: Form? = none,  // the form as it stands, if these details are to replace its own
  after: FormId? = none,     // Only later forms are wanted.
  limit: Int,
  any_will_do: Bool = false,  // It needn't find the first ones in order, so it can stop at one.
}

fn Search.suspects(self, id: FormId, other: Form) -> Bool {
  is_settled = @correcting is some(form) and is_settled_with(form, other)
  id != @id and not is_settled and resembles(@birth, other.birth)
}

// Returns whether a registrar's decision on the other form leaves it no reason to hold up this
// one's corrections.
fn is_settled_with(form: Form, other: Form) -> Bool {
  match other.standing {
    :duplicate(serial) => serial == form.serial
    :rejected => resembles(form.birth, other.birth)
    :issued | :held => false
  }
}

// Returns suspects in no order, and some of them more than once. It takes the first `limit` for
// each index key, so they include the first `limit` of all, unless any will do.
pub fn Search.run(self, forms: Forms) -> List<FormId> {
  claim every other in result { @is_suspect(forms, other) }

  // It misses none, unless it has found enough already.
  claim every other: FormId {
    if @wants(forms, other) { result.has(other) or @has_enough(result) }
  }

  @around(forms, is_rejected: false) + @around(forms, is_rejected: true)
}

// Searches either the rejected forms, or the rest.
fn Search.around(self, forms: Forms, is_rejected: Bool) -> List<FormId> {
  claim every other in result { @is_suspect(forms, other) }
  claim every other: FormId {
    if @wants(forms, other) and (forms.row(other)?.standing == :rejected) == is_rejected {
      result.has(other) or @has_enough(result)
    }
  }

  at = slot_for(@birth, is_rejected)
  (first, last) = (at - max_days_apart, at + max_days_apart)
  var found = List<FormId>()
  if @birth.mother is some(parent) { found += @by_parent(forms, parent, first, last) }
  if @birth.father is some(parent) { found += @by_parent(forms, parent, first, last) }
  for named in Named.all {
    if @birth.named().leaves_room_for(named) { found += @by_place(forms, at, named) }
  }

  found
}

// Searches this parent's forms whose slots are from `first` to `last`. Only one day's forms are in
// the order of their ids, so this halves the range until it has each day on which the parent has
// any.
fn Search.by_parent(self, forms: Forms, parent: Parent, first: Int, last: Int) -> List<FormId> {
  proved require first <= last

  claim terminates
  decreases last - first
  claim every other in result { @is_suspect(forms, other) }
  claim every other: FormId {
    if @wants(forms, other) and is_child(forms, other, parent, first, last) {
      result.has(other) or @has_enough(result)
    }
  }

  if @can_skip_children(parent, first, last) { return [] }  // only for speed
  if walk_children(forms, parent, first, last).limit(1).keys().is_empty() { return [] }
  if first == last {
    return @among(forms.all_with_key(it => it.parent, (parent, first)))
  }

  middle = first + (last - first) / 2

  // allow(deep-input): a range of 361 days is halved at most nine times
  earlier = @by_parent(forms, parent, first, middle)
  if @any_will_do and not earlier.is_empty() { return earlier }
  earlier + @by_parent(forms, parent, middle + 1, last)
}

type ParentWalk = store.Iter<FormId, Form, store.InMemory, store.ByIndex<(Text, Int)>>

// Walks the forms that name this parent, and whose slot is from `first` to `last`.
fn walk_children(forms: Forms, parent: Parent, first: Int, last: Int) -> ParentWalk {
  claim every id: FormId {
    if forms.row(id) is some(form)
        and form.birth.has_parent(parent)
        and first <= form.slot() <= last {
      result.rows_left().get(id) is not none
    }
  }

  walk = forms.all_by(it => it.parent).from((parent, first)).through((parent, last))
  prove every id: FormId, at: Int {
    if forms.rows_with(it => it.parent, (parent, at)).get(id) is not none and first <= at <= last {
      walk.plan.rows.get(id) is not none
    }
  } by {
    cases at == last
  }

  prove every id: FormId {
    if forms.row(id) is some(form) and form.birth.has_parent(parent) {
      forms.rows_with(it => it.parent, (parent, form.slot())).get(id) is not none
    }
  }

  walk
}

// Searches the forms that have this birth's place and this slot, and that name just these parents.
fn Search.by_place(self, forms: Forms, slot: Int, named: Named) -> List<FormId> {
  claim every other in result { @is_suspect(forms, other) }
  claim every other: FormId {
    if @wants(forms, other) and is_beside(forms, other, @birth.place, slot, named) {
      result.has(other) or @has_enough(result)
    }
  }

  if @can_skip_place(slot, named) { return [] }  // only for speed
  @among(forms.all_with_key(it => it.place, (@birth.place, slot, named.name)))
}

type KeyWalk = store.Iter<FormId, Form, store.InMemory, store.ByIndex<FormId>>

// Returns the first suspects among the forms that share an index key.
fn Search.among(self, take walk: KeyWalk) -> List<FormId> {
  spec rows = (old walk).plan.rows
  proved require not walk.has_started and walk.plan.is_exact and not walk.plan.is_limited
  proved require identical(walk.rows_left(), walk.plan.rows)

  claim every id in result { rows.get(id) is some(form) and @suspects(id, form) }
  claim every id: FormId {
    if @after is none and rows.get(id) is some(form) and @suspects(id, form) {
      result.has(id) or @has_enough(result)
    }
  }

  if @after is some(last) { walk = walk.after(last) }
  var found = List<FormId>()
  for row in take walk {
    // The walk gives no form twice, so `limit` forms are `limit` different ones.
    invariant found.all_distinct(id => id)
    invariant every id in found { _rest.rows_left().get(id) is none }
    invariant every id: FormId {
      if @after is none and rows.get(id) is some(form) and @suspects(id, form) {
        found.has(id) or _rest.rows_left().get(id) is not none
      }
    }

    if @suspects(row.key(), row.value()) { found.push(row.key()) }
    if found.size >= @limit { break }
  }

  prove every page: [FormId] {
    if every id in found { page.has(id) } { page.size >= found.size }
  } by {
    pigeonhole(found, id => id, page)
  }

  found
}

// ## Shortcuts for a correction
// These are only for speed, and the search finds the same forms without them. A rejected form that
// the corrected one already resembles is no suspect. There may be thousands, so the search skips a
// range that can hold nothing else.

// The form already resembles its own parent's rejected forms near its own date.
fn Search.can_skip_children(self, parent: Parent, first: Int, last: Int) -> Bool {
  form = @correcting else return false
  at = slot_for(form.birth, is_rejected: true)
  form.birth.has_parent(parent) and at - max_days_apart <= first and last <= at + max_days_apart
}

// The form already resembles the rejected forms that a search by its own date and place would find.
fn Search.can_skip_place(self, slot: Int, named: Named) -> Bool {
  form = @correcting else return false
  form.birth.place == @birth.place
    and slot_for(form.birth, is_rejected: true) == slot
    and form.birth.named().leaves_room_for(named)
}

// ## The terms that the claims above use

spec fn Search.is_suspect(self, forms: Forms, id: FormId) -> Bool {
  forms.row(id) is some(other) and @suspects(id, other)
}

// Whether a search from the start has to find this form. The prover can't follow `after` within one
// index key, so later pages are only tested.
spec fn Search.wants(self, forms: Forms, id: FormId) -> Bool {
  @after is none and @is_suspect(forms, id)
}

// Whether a search that has found these may leave out others. A form that's found twice counts
// once, so this asks that no list shorter than `limit` could hold them all.
spec fn Search.has_enough(self, found: [FormId]) -> Bool {
  if @any_will_do and found.size > 0 { return true }
  every page: [FormId] {
    if every id in found { page.has(id) } { page.size >= @limit }
  }
}

// Whether the form names this parent, and its slot is from `first` to `last`.
spec fn is_child(forms: Forms, id: FormId, parent: Parent, first: Int, last: Int) -> Bool {
  forms.row(id) is some(form) and form.birth.has_parent(parent) and first <= form.slot() <= last
}

// Whether the form has this place and slot, and names just these parents.
spec fn is_beside(forms: Forms, id: FormId, place: Code, slot: Int, named: Named) -> Bool {
  forms.row(id) is some(form)
    and form.birth.place == place
    and form.slot() == slot
    and form.birth.named() == named
}
