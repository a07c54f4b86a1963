// The forms that offices have filed, and the search among them for reports of the same birth.
import server/store
import ./birth { Birth, Code, Named, Parent, max_days_apart, resembles }
import ./number { Serial }

pub type FormNumber = Int where 0 <= it
pub type FormId = (Code, FormNumber)  // Each office numbers its own forms.

// How many times a form has been filed, corrected or decided.
pub type Revision = Int where 0 <= it

pub type Standing =
  | issued             // It has a number of its own.
  | held               // It's waiting for a registrar.
  | duplicate(Serial)  // A registrar found it to be a report of the birth that has this number.
  | rejected           // A registrar turned it down.

// `serial` is the form's own number. It keeps that whatever its standing, so no other can get it.
pub data Form { birth: Birth, standing: Standing, serial: Serial?, revision: Revision }
  where standing is not :issued or serial is not none

// Returns the number that the form's office is given.
pub fn Form.number(self) -> Serial? {
  match @standing {
    :issued => @serial
    :duplicate(serial) => serial
    :held | :rejected => none
  }
}

// Every form in a range that `suspects` walks resembles the birth that it's looking for. So a
// search stays quick even if thousands of births share a date and a place.
pub data FormIndexes {
  parent: store.Index<(Text, Int, Int)>,       // a parent, the birth order and the day
  place: store.Index<(Text, Int, Int, Text)>,  // the place, birth order, day and parents named
  held: store.Index<FormId>,                   // the forms that are waiting for a registrar
  original: store.Index<Serial>,               // the number that a duplicate was given
}

pub FormIndexes is store.Indexes<FormId, Form> {
  fn add_keys(edit self, id: FormId, form: Form) {
    if form.standing is :rejected { return }
    if form.standing is :held { @held.add(id) }
    if form.standing is :duplicate(serial) { @original.add(serial) }

    Birth { date, place, mother, father, order } = form.birth
    if mother is some(parent) { @parent.add((parent, order, date.day_number())) }
    if father is some(parent) { @parent.add((parent, order, date.day_number())) }
    @place.add((place, order, date.day_number(), form.birth.named().name))
  }
}

pub type Forms = store.Table<FormId, Form, store.InMemory, FormIndexes>

// Returns whether this is a reason to hold `form`. It isn't once a registrar has merged it into
// that.
pub fn Form.casts_doubt_on(self, form: Form) -> Bool {
  is_merged = @standing is :duplicate(serial) and serial == form.serial
  @standing is not :rejected and not is_merged and resembles(form.birth, @birth)
}

pub spec fn is_suspect(forms: Forms, id: FormId, form: Form, other_id: FormId) -> Bool {
  other_id != id and forms.row(other_id) is some(other) and other.casts_doubt_on(form)
}

// Returns the forms that this one may duplicate, some of them more than once. Each walk of an index
// stops once it has found `limit`.
pub fn suspects(forms: Forms, id: FormId, form: Form, limit: Int) -> List<FormId> {
  claim every other in result { is_suspect(forms, id, form, other) }

  // The prover can't follow a range of the `parent` index, so this is only tested.
  tested claim if result.is_empty() {
    every other in forms.all().keys() { not is_suspect(forms, id, form, other) }
  }

  var found = List<FormId>()
  if form.birth.mother is some(parent) { found += by_parent(forms, id, form, parent, limit) }
  if form.birth.father is some(parent) { found += by_parent(forms, id, form, parent, limit) }
  for named in Named.all {
    if form.birth.named().leaves_room_for(named) {
      found += by_place(forms, id, form, named, limit)
    }
  }

  found
}

fn by_parent(forms: Forms, id: FormId, form: Form, parent: Parent, limit: Int) -> List<FormId> {
  claim every other in result { is_suspect(forms, id, form, other) }

  day = form.birth.date.day_number()
  earliest = (parent, form.birth.order, day - max_days_apart)
  latest = (parent, form.birth.order, day + max_days_apart)
  var found = List<FormId>()
  for row in forms.all_by(it => it.parent).from(earliest).through(latest) {
    if row.key() != id and row.value().casts_doubt_on(form) { found.push(row.key()) }
    if found.size >= limit { break }
  }

  found
}

fn by_place(forms: Forms, id: FormId, form: Form, named: Named, limit: Int) -> List<FormId> {
  claim every other in result { is_suspect(forms, id, form, other) }

  key = (form.birth.place, form.birth.order, form.birth.date.day_number(), named.name)
  var found = List<FormId>()
  for row in forms.all_with_key(it => it.place, key) {
    if row.key() != id and row.value().casts_doubt_on(form) { found.push(row.key()) }
    if found.size >= limit { break }
  }

  found
}
