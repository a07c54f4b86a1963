// The forms that offices have filed, and the search among them for reports of the same birth.
import server/store
import ./birth { Birth, Code, Named, Parent, max_days_apart, resembles }
import ./number { Serial }

pub type FormNumber = Int where 0 <= it
pub type FormId = (Code, FormNumber)  // Each office numbers its own forms.

// How many times a form has been filed, corrected or decided.
pub type Revision = Int where 0 <= it

pub type Standing =
  | issued             // It has a number of its own.
  | held               // It's waiting for a registrar.
  | duplicate(Serial)  // A registrar found it to be a report of the birth that has this number.
  | rejected           // A registrar turned it down.

// `serial` is the form's own number. It keeps that whatever its standing, so no other can get it.
pub data Form { birth: Birth, standing: Standing, serial: Serial?, revision: Revision }
  where standing is not :issued or serial is not none

// Returns the number that the form's office is given.
pub fn Form.number(self) -> Serial? {
  match @standing {
    :issued => @serial
    :duplicate(serial) => serial
    :held | :rejected => none
  }
}

// Every form in a range that `suspects` walks resembles the birth that it's looking for. So a
// search stays quick even if thousands of births share a date and a place.
pub data FormIndexes {
  parent: store.Index<(Text, Int)>,            // a parent, and `order_and_day`
  place: store.Index<(Text, Int, Int, Text)>,  // the place, birth order, day and parents named
  held: store.Index<FormId>,                   // the forms that are waiting for a registrar
  original: store.Index<Serial>,               // the number that a duplicate was given
}

// Sorts by birth order, and then by day. It's one number because the prover can follow a range of
// keys that have two parts, and not three.
fn order_and_day(birth: Birth) -> Int { birth.order * 10_000_000 + birth.date.day_number() }

pub FormIndexes is store.Indexes<FormId, Form> {
  fn add_keys(edit self, id: FormId, form: Form) {
    if form.standing is :rejected { return }
    if form.standing is :held { @held.add(id) }
    if form.standing is :duplicate(serial) { @original.add(serial) }

    Birth { date, place, mother, father, order } = form.birth
    if mother is some(parent) { @parent.add((parent, order_and_day(form.birth))) }
    if father is some(parent) { @parent.add((parent, order_and_day(form.birth))) }
    @place.add((place, order, date.day_number(), form.birth.named().name))
  }
}

pub type Forms = store.Table<FormId, Form, store.InMemory, FormIndexes>

// Returns whether this is a reason to hold `form`. It isn't once a registrar has merged it into
// that.
pub fn Form.casts_doubt_on(self, form: Form) -> Bool {
  is_merged = @standing is :duplicate(serial) and serial == form.serial
  @standing is not :rejected and not is_merged and resembles(form.birth, @birth)
}

pub spec fn is_suspect(forms: Forms, id: FormId, form: Form, other_id: FormId) -> Bool {
  other_id != id and forms.row(other_id) is some(other) and other.casts_doubt_on(form)
}

// Returns the forms that this one may duplicate, some of them more than once. Each walk of an index
// stops once it has found `limit`.
pub fn suspects(forms: Forms, id: FormId, form: Form, limit: Int) -> List<FormId> {
  claim every other in result { is_suspect(forms, id, form, other) }

  // It misses none, unless it has found `limit` already.
  claim every other: FormId {
    if is_suspect(forms, id, form, other) { result.has(other) or result.size >= limit }
  }

  var found = List<FormId>()
  if form.birth.mother is some(parent) { found += by_parent(forms, id, form, parent, limit) }
  if form.birth.father is some(parent) { found += by_parent(forms, id, form, parent, limit) }
  for named in Named.all {
    if form.birth.named().leaves_room_for(named) {
      found += by_place(forms, id, form, named, limit)
    }
  }

  found
}

fn by_parent(forms: Forms, id: FormId, form: Form, parent: Parent, limit: Int) -> List<FormId> {
  proved require form.birth.has_parent(parent)

  claim every other in result { is_suspect(forms, id, form, other) }
  claim every other: FormId {
    if is_suspect(forms, id, form, other) and names_parent(forms, other, parent) {
      result.has(other) or result.size >= limit
    }
  }

  at = order_and_day(form.birth)
  var found = List<FormId>()
  for row in walk_children(forms, parent, at - max_days_apart, at + max_days_apart) {
    invariant every other: FormId {
      if is_suspect(forms, id, form, other) and names_parent(forms, other, parent) {
        found.has(other) or _rest.rows_left().get(other) is not none
      }
    }

    if row.key() != id and row.value().casts_doubt_on(form) { found.push(row.key()) }
    if found.size >= limit { break }
  }

  found
}

type ParentWalk = store.Iter<FormId, Form, store.InMemory, store.ByIndex<(Text, Int)>>

// Walks the forms that name this parent, and whose `order_and_day` is from `first` to `last`.
fn walk_children(forms: Forms, parent: Parent, first: Int, last: Int) -> ParentWalk {
  claim every id: FormId {
    if forms.row(id) is some(form)
        and form.standing is not :rejected
        and form.birth.has_parent(parent)
        and first <= order_and_day(form.birth) <= last {
      result.rows_left().get(id) is not none
    }
  }

  walk = forms.all_by(it => it.parent).from((parent, first)).through((parent, last))
  prove every id: FormId, at: Int {
    if forms.rows_with(it => it.parent, (parent, at)).get(id) is not none and first <= at <= last {
      walk.plan.rows.get(id) is not none
    }
  } by {
    cases at == last
  }

  prove every id: FormId {
    if forms.row(id) is some(form)
        and form.standing is not :rejected
        and form.birth.has_parent(parent) {
      forms.rows_with(it => it.parent, (parent, order_and_day(form.birth))).get(id) is not none
    }
  }

  walk
}

fn by_place(forms: Forms, id: FormId, form: Form, named: Named, limit: Int) -> List<FormId> {
  claim every other in result { is_suspect(forms, id, form, other) }
  claim every other: FormId {
    if is_suspect(forms, id, form, other) and is_beside(forms, other, form.birth, named) {
      result.has(other) or result.size >= limit
    }
  }

  key = (form.birth.place, form.birth.order, form.birth.date.day_number(), named.name)
  var found = List<FormId>()
  for row in forms.all_with_key(it => it.place, key) {
    invariant every other: FormId {
      if is_suspect(forms, id, form, other) and is_beside(forms, other, form.birth, named) {
        found.has(other) or _rest.rows_left().get(other) is not none
      }
    }

    if row.key() != id and row.value().casts_doubt_on(form) { found.push(row.key()) }
    if found.size >= limit { break }
  }

  found
}

spec fn names_parent(forms: Forms, id: FormId, parent: Parent) -> Bool {
  forms.row(id) is some(form) and form.birth.has_parent(parent)
}

// Whether the form has this birth's date and place, and names just these parents.
spec fn is_beside(forms: Forms, id: FormId, birth: Birth, named: Named) -> Bool {
  forms.row(id) is some(form)
    and form.birth.date == birth.date
    and form.birth.place == birth.place
    and form.birth.named() == named
}
