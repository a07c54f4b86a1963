// What a form says about a birth. Each part has just one spelling, so `==` compares meanings.
import time

// An office, a registrar or a place, such as "savar-03".
pub type Code = Text
  where 1 <= it.size <= 32 and it.bytes.all(c => c is 'a'..='z' | '0'..='9' | '-')

// A parent's identity number, with no punctuation.
pub type Parent = Text where 1 <= it.size <= 32 and it.bytes.all(c => c is 'a'..='z' | '0'..='9')

// The child's position in its delivery. It's 1 for a single child, and 1 or 2 for a twin.
pub type BirthOrder = Int where 1 <= it <= 99

// A parent who isn't known is none.
pub data Birth { date: time.Date, place: Code, mother: Parent?, father: Parent?, order: BirthOrder }

// Two deliveries by one mother are further apart than this.
pub const max_days_apart = 180

// Returns whether two forms may be reports of the same birth.
pub fn resembles(a: Birth, b: Birth) -> Bool {
  // Twins are never suspected, and one mother's child reported twice for one day always is.
  claim if a.order != b.order { not result }
  claim if a.order == b.order
      and a.date == b.date
      and a.mother is not none
      and a.mother == b.mother {
    result
  }

  // So is a copy of any form, even one that names no parent.
  claim if a == b { result }

  // The whole rule, as README.md gives it.
  claim result == {
    parents_in_common = (a.mother is not none and (a.mother == b.mother or a.mother == b.father))
      or (a.father is not none and (a.father == b.mother or a.father == b.father))
    can_be_told_apart = (a.mother is not none and b.mother is not none)
      or (a.father is not none and b.father is not none)
    a.order == b.order
      and ((parents_in_common and -180 <= a.date.day_number() - b.date.day_number() <= 180)
        or (a.date == b.date and a.place == b.place and not can_be_told_apart))
  }

  if a.order != b.order { return false }
  if share_a_parent(a, b) {
    return time.days_between(a.date, b.date).abs() <= max_days_apart
  }

  a.date == b.date and a.place == b.place and a.named().leaves_room_for(b.named())
}

// It doesn't matter which report arrives first.
pub proof fn resemblance_is_mutual(a: Birth, b: Birth) { claim resembles(a, b) == resembles(b, a) }

// The mother and the father may have been written in each other's places.
pub fn share_a_parent(a: Birth, b: Birth) -> Bool {
  b.has_parent(a.mother) or b.has_parent(a.father)
}

pub fn Birth.has_parent(self, parent: Parent?) -> Bool {
  parent is not none and (parent == @mother or parent == @father)
}

// Which parents a form names.
pub table Named | has_mother: Bool | has_father: Bool {
  neither       | false            | false
  mother        | true             | false
  father        | false            | true
  both          | true             | true
}

pub fn Birth.named(self) -> Named {
  match (@mother, @father) {
    (none, none) => :neither
    (some(_), none) => :mother
    (none, some(_)) => :father
    (some(_), some(_)) => :both
  }
}

// Returns whether each form names only parents that the other leaves out, so they can't disagree.
pub fn Named.leaves_room_for(self, other: Named) -> Bool {
  not (@has_mother and other.has_mother) and not (@has_father and other.has_father)
}
