// The forms that offices have filed, and the search among them for reports of the same birth.
import server/store
import ./birth { Birth, Code, Named, max_days_apart, resembles }
import ./number { Serial }

pub type FormNumber = Int where 0 <= it
pub type FormId = (Code, FormNumber)  // Each office numbers its own forms.

// How many times a form has been filed, corrected or decided.
pub type Revision = Int where 0 <= it

pub type Standing =
  | issued             // It has a number of its own.
  | held               // It's waiting for a registrar.
  | duplicate(Serial)  // A registrar found it to be a report of the birth that has this number.
  | rejected           // A registrar turned it down.

// `serial` is the form's own number. It keeps that whatever its standing, so no other can get it.
pub data Form { birth: Birth, standing: Standing, serial: Serial?, revision: Revision }
  where standing is not :issued or serial is not none

// Returns the number that the form's office is given.
pub fn Form.number(self) -> Serial? {
  match @standing {
    :issued => @serial
    :duplicate(serial) => serial
    :held | :rejected => none
  }
}

// Every form in a range that `suspects` walks resembles the birth that it's looking for. So a
// search stays quick even if thousands of births share a date and a place.
pub data FormIndexes {
  parent: store.Index<(Text, Int, Int)>,       // a parent, the birth order and the day
  place: store.Index<(Text, Int, Int, Text)>,  // the place, birth order, day and parents named
  held: store.Index<FormId>,                   // the forms that are waiting for a registrar
  original: store.Index<Serial>,               // the number that a duplicate was given
}

pub FormIndexes is store.Indexes<FormId, Form> {
  fn add_keys(edit self, id: FormId, form: Form) {
    if form.standing is :rejected { return }
    if form.standing is :held { @held.add(id) }
    if form.standing is :duplicate(serial) { @original.add(serial) }

    Birth { date, place, mother, father, order } = form.birth
    if mother is some(parent) { @parent.add((parent, order, date.day_number())) }
    if father is some(parent) { @parent.add((parent, order, date.day_number())) }
    @place.add((place, order, date.day_number(), form.birth.named().name))
  }
}

pub type Forms = store.Table<FormId, Form, store.InMemory, FormIndexes>

// A search for the other forms that may report the same birth as this one.
type Search { id: FormId, form: Form, limit: Int, found: List<FormId> = [] }

// Returns up to `limit` forms that this one may duplicate. Some may come more than once.
pub fn suspects(forms: Forms, id: FormId, form: Form, limit: Int) -> List<FormId> {
  var search = Search { id, form, limit }
  if form.birth.mother is some(parent) { search.by_parent(forms, parent) }
  if form.birth.father is some(parent) { search.by_parent(forms, parent) }
  for named in Named.all {
    if form.birth.named().leaves_room_for(named) { search.by_place(forms, named) }
  }

  search.found
}

fn Search.by_parent(edit self, forms: Forms, parent: Str) {
  order = @form.birth.order
  day = @form.birth.date.day_number()
  earliest = (parent, order, day - max_days_apart)
  latest = (parent, order, day + max_days_apart)
  for row in forms.all_by(it => it.parent).from(earliest).through(latest) {
    if @found.size >= @limit { return }
    @consider(row.key(), row.value())
  }
}

fn Search.by_place(edit self, forms: Forms, named: Named) {
  key = (@form.birth.place, @form.birth.order, @form.birth.date.day_number(), named.name)
  for row in forms.all_with_key(it => it.place, key) {
    if @found.size >= @limit { return }
    @consider(row.key(), row.value())
  }
}

fn Search.consider(edit self, id: FormId, other: Form) {
  // A registrar has already settled this pair.
  if other.standing is :duplicate(serial) and serial == @form.serial { return }

  if id != @id and resembles(@form.birth, other.birth) { @found.push(id) }
}
