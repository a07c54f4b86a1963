// What a form says about a birth. Each part has just one spelling, so `==` compares meanings.
import time

// An office, a registrar or a place, such as "savar-03".
pub type Code = Text
  where 1 <= it.size <= 32 and it.bytes.all(c => c is 'a'..='z' | '0'..='9' | '-')

// A parent's identity number, with no punctuation.
pub type Parent = Text where 1 <= it.size <= 32 and it.bytes.all(c => c is 'a'..='z' | '0'..='9')

// The child's position in its delivery. It's 1 for a single child, and 1 or 2 for a twin.
pub type BirthOrder = Int where 1 <= it <= 99

// A parent who isn't known is none.
pub data Birth { date: time.Date, place: Code, mother: Parent?, father: Parent?, order: BirthOrder }
