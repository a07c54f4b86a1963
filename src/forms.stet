// The forms that offices have filed, and their indexes.
import time
import server/store
import ./birth { Birth, Code }
import ./number { Serial }

pub type FormNumber = Int where 0 <= it
pub type FormId = (Code, FormNumber)  // Each office numbers its own forms.

// How many times a form has been filed, corrected or decided.
pub type Revision = Int where 0 <= it

// How many changes to an office's forms had been accepted at some point.
pub type Mark = Int where 0 <= it

pub type Standing =
  | issued             // It has a number of its own.
  | held               // It's waiting for a registrar.
  | duplicate(Serial)  // A registrar found it to be a report of the birth that has this number.
  | rejected           // A registrar turned it down.

// `serial` is the form's own number. It keeps that whatever its standing, so no other can get it.
// `mark` is its office's count at its latest change, or 0 if it was saved before there were marks.
// `granted_birth_if_corrected` is none until a correction replaces its `granted_birth()`.
pub data Form {
  birth: Birth,
  standing: Standing,
  serial: Serial?,
  revision: Revision,
  mark: Mark = 0,
  granted_birth_if_corrected: Birth? = none,
} where standing is not :issued or serial is not none

// Saved data has the field under its first name.
pub Form is store.Row { granted_birth_if_corrected as "uncorrected" }

// Returns the birth that the form's number was granted for, if it has one. That's the details that
// it had when it was last decided NEW, or else when it was filed. A form in older data starts from
// the details that it was saved with.
pub fn Form.granted_birth(self) -> Birth { @granted_birth_if_corrected else @birth }

// Returns the number that the form's office is given.
pub fn Form.number(self) -> Serial? { @standing.number(@serial) }

// Returns the number that's given for a form with this standing, whose own serial is `own`.
pub fn Standing.number(self, own: Serial?) -> Serial? {
  match self {
    :issued => own
    :duplicate(serial) => serial
    :held | :rejected => none
  }
}

// Every form in a range that search.stet walks resembles the birth that it's looking for. So a
// search stays quick even if thousands of births share a date and a place.
pub data FormIndexes {
  parent: store.Index<(Text, Int)>,             // a parent, and the form's slot
  place: store.Index<(Text, Int, Text)>,        // the place, the slot and the parents named
  issued: store.Index<(Text, time.Date, Int)>,  // an issued form's mother, date and birth order
  held: store.Index<FormId>,                    // the forms that are waiting for a registrar
  original: store.Index<Serial>,                // the number that a duplicate was given
  mark: store.Index<(Text, Int)>,               // the office, and the form's mark
  unmarked: store.Index<FormId>,                // the forms that were saved before there were marks
}

// Sorts the rejected forms apart from the rest, then by birth order, and then by day. It's one
// number because the prover can follow a range of keys that have two parts, and not three.
pub fn slot_for(birth: Birth, is_rejected: Bool) -> Int {
  (if is_rejected { -birth.order } else { birth.order }) * 10_000_000 + birth.date.day_number()
}

pub fn Form.slot(self) -> Int { slot_for(@birth, @standing is :rejected) }

pub FormIndexes is store.Indexes<FormId, Form> {
  fn add_keys(edit self, id: FormId, form: Form) {
    if form.standing is :held { @held.add(id) }
    if form.standing is :duplicate(serial) { @original.add(serial) }
    if form.mark == 0 { @unmarked.add(id) } else { @mark.add((id.0, form.mark)) }

    if form.birth.mother is some(parent) { @parent.add((parent, form.slot())) }
    if form.birth.father is some(parent) { @parent.add((parent, form.slot())) }
    @place.add((form.birth.place, form.slot(), form.birth.named().name))
    if form.standing is :issued and form.birth.mother is some(mother) {
      @issued.add((mother, form.birth.date, form.birth.order))
    }
  }
}

pub type Forms = store.Table<FormId, Form, store.InMemory, FormIndexes>
