// Reads datagrams and words the replies. README.md describes the protocol.
part protocol_spec

import time
import ./birth { Birth, BirthOrder, Code, Parent }
import ./forms { Form, FormId, FormNumber, Mark, Revision, Standing }
import ./number { Serial }
import ./state { Decision, Entry }

// This fits in one packet on any link that can carry IPv6.
pub const max_datagram_size = 1200

// This many of the longest forms fit in a datagram.
pub const page_size = 5

// Nothing slows down guessing, since a sender's address can be forged. So tokens have to be long.
const min_token_size = 16

// The client chooses the tag and the reply repeats it, so that a late reply isn't taken for the
// answer to another request.
pub data Envelope { tag: Str, token: Str, words: List<Str> }

pub type Request =
  | register(FormId, Birth)
  | correct(FormId, Revision, Birth)
  | decide(FormId, Revision, Decision)
  | show(FormId)
  | find(Serial)
  | queue(after: FormId?)
  | matches(FormId, after: FormId?)
  | changes(office: Code, after: Mark)
  | history(FormId, after: Revision)

// Says which part of a request couldn't be read.
pub type Malformed =
  | bad_request
  | bad_office
  | bad_form
  | bad_revision
  | bad_mark
  | bad_number
  | bad_date
  | bad_place
  | bad_parent
  | bad_order

// Returns none if the datagram isn't meant for this server. No reply has a second word as long as a
// token, so two servers can't be made to answer each other for ever.
pub fn open(datagram: [u8]) -> Envelope? {
  claim (result is not none) == (datagram.utf8() is some(text) and has_envelope(text.word_list()))
  claim if result is some(envelope) {
    datagram.utf8() is some(text)
      and text.word_list() == [envelope.tag, envelope.token] + envelope.words
  }

  words = (try datagram.utf8()).words().list()
  [tag, token, ..] = words[..] else return none
  if not is_tag(tag) or token.size < min_token_size { return none }
  Envelope { tag, token, words: copy words[2..] }
}

fn is_tag(word: Str) -> Bool { word.size <= 32 and word.bytes.all(c => c is '!'..='~') }

pub fn parse(words: [Str]) -> Request fails Malformed {
  // It gives the request that the words ask for, and fails only if they ask for none.
  claim if succeeds { asks_for(words, result) }
  claim every request: Request {
    if asks_for(words, request) { succeeds and result == request }
  }

  match words {
    ["REGISTER", office, form, ..] => :register(parse_id(office, form), parse_birth(words[3..]))
    ["CORRECT", office, form, revision, ..] =>
      :correct(parse_id(office, form), parse_revision(revision), parse_birth(words[4..]))
    ["DECIDE", office, form, revision, ..] =>
      :decide(parse_id(office, form), parse_revision(revision), parse_decision(words[4..]))
    ["SHOW", office, form] => :show(parse_id(office, form))
    ["FIND", digits] => :find(parse_number(digits))
    ["QUEUE", ..] => :queue(parse_cursor(words[1..]))
    ["MATCHES", office, form, ..] => :matches(parse_id(office, form), parse_cursor(words[3..]))
    ["CHANGES", office, ..] => :changes(parse_office(office), parse_after(words[2..], :bad_mark))
    ["HISTORY", office, form, ..] =>
      :history(parse_id(office, form), parse_after(words[3..], :bad_revision))
    else => fail :bad_request
  }
}

fn parse_office(word: Str) -> Code fails Malformed {
  Code.of(word.lower_ascii()) else fail :bad_office
}

fn parse_id(office: Str, form: Str) -> FormId fails Malformed {
  (parse_office(office), FormNumber(form.parse_digits(10) else fail :bad_form))
}

fn parse_cursor(words: [Str]) -> FormId? fails Malformed {
  match words {
    [] => none
    ["AFTER", office, form] => parse_id(office, form)
    else => fail :bad_request
  }
}

// Reads the count that a list starts after, and fails with `part` if it isn't a whole number.
fn parse_after(words: [Str], part: Malformed) -> Int fails Malformed {
  if words.is_empty() { return 0 }
  ["AFTER", count] = words else fail :bad_request

  // One that's too large to hold is still a whole number, and is above every count.
  count.bytes.parse_size_clamped() else fail part
}

fn parse_revision(word: Str) -> Revision fails Malformed {
  Revision(word.parse_digits(10) else fail :bad_revision)
}

fn parse_decision(words: [Str]) -> Decision fails Malformed {
  match words {
    ["NEW"] => :new
    ["SAME", digits] => :same(parse_number(digits), 1)  // the original as it was first filed
    ["SAME", digits, revision] => :same(parse_number(digits), parse_revision(revision))
    ["REJECT"] => :reject
    else => fail :bad_request
  }
}

fn parse_number(digits: Str) -> Serial fails Malformed {
  number.parse(digits) else fail :bad_number
}

fn parse_birth(words: [Str]) -> Birth fails Malformed {
  [date, place, mother, father, order] = words else fail :bad_request
  birth = Birth {
    date: time.Date.parse(date) else fail :bad_date,
    place: Code.of(place.lower_ascii()) else fail :bad_place,
    mother: parse_parent(mother),
    father: parse_parent(father),
    order: parse_order(order) else fail :bad_order,
  }

  if birth.mother is not none and birth.mother == birth.father { fail :bad_parent }
  birth
}

fn parse_parent(word: Str) -> Parent? fails Malformed {
  if word == "-" { return none }
  parent = Parent.of(word.lower_ascii()) else fail :bad_parent
  parent
}

fn parse_order(word: Str) -> BirthOrder? { BirthOrder.of(try word.parse_digits(10)) }

pub fn describe(id: FormId, form: Form) -> Text {
  // It has the form's own number, or the one that it was merged into, and otherwise none.
  claim match form.standing {
    :issued => form.serial is some(own)
      and result == "ISSUED {id.0} {id.1} {form.revision} {number.format(own)}"
    :duplicate(given) => result == "DUPLICATE {id.0} {id.1} {form.revision} {number.format(given)}"
    :held => result == "HELD {id.0} {id.1} {form.revision}"
    :rejected => result == "REJECTED {id.0} {id.1} {form.revision}"
  }

  text = "{describe_standing(form.standing)} {id.0} {id.1} {form.revision}"
  if form.number() is some(serial) { "{text} {number.format(serial)}" } else { text }
}

fn describe_standing(standing: Standing) -> Str {
  match standing {
    :issued => "ISSUED"
    :held => "HELD"
    :duplicate(_) => "DUPLICATE"
    :rejected => "REJECTED"
  }
}

fn describe_birth(birth: Birth) -> Text {
  Birth { date, place, mother, father, order } = birth
  "{date} {place} {mother else "-"} {father else "-"} {order}"
}

pub fn describe_in_full(id: FormId, form: Form) -> Text {
  "{describe(id, form)} {describe_birth(form.birth)}"
}

// Words a line of history. `own` is the form's own serial, if it has been issued one by now.
fn describe_entry(office: Code, own: Serial?, revision: Revision, entry: Entry) -> Text {
  day: Text = if entry.day is some(known) { "{known}" } else { "-" }
  outcome: Text = if entry.standing is some(standing) {
    given: Text = if standing.number(own) is some(serial) { number.format(serial) } else { "-" }
    "{describe_standing(standing)} {given}"
  } else {
    "- -"
  }

  match entry.action {
    :register(birth) => "{revision} {day} {office} REGISTER {outcome} {describe_birth(birth)}"
    :correct(birth) => "{revision} {day} {office} CORRECT {outcome} {describe_birth(birth)}"
    :decide(registrar, :new) => "{revision} {day} {registrar} NEW {outcome}"
    :decide(registrar, :same(_)) => "{revision} {day} {registrar} SAME {outcome}"
    :decide(registrar, :reject) => "{revision} {day} {registrar} REJECT {outcome}"
  }
}

// Words a page of QUEUE or MATCHES.
pub fn describe_forms(rows: [(FormId, Form)]) -> Text {
  // Unless it says that there are more, it has a line for every one.
  claim says_more(result)
    or every (id, form) in rows { has_line(result, describe_in_full(id, form)) }

  claim if rows.size > 5 { says_more(result) }

  page_of(rows.map(((id, form)) => describe_in_full(id, form)))
}

pub fn describe_change(id: FormId, form: Form) -> Text {
  "{form.mark} {describe_in_full(id, form)}"
}

pub fn describe_changes(rows: [(FormId, Form)]) -> Text {
  claim says_more(result)
    or every (id, form) in rows { has_line(result, describe_change(id, form)) }
  claim if rows.size > 5 { says_more(result) }

  page_of(rows.map(((id, form)) => describe_change(id, form)))
}

pub fn describe_history(id: FormId, form: Form, rows: [(Revision, Entry)]) -> Text {
  page_of(rows.map(((revision, entry)) => describe_entry(id.0, form.serial, revision, entry)))
}

// Lists the first `page_size` lines, and says whether there are more.
fn page_of(lines: [Text]) -> Text {
  claim says_more(result) or every line in lines { has_line(result, line) }
  claim if lines.size > 5 { says_more(result) }

  page = lines.first_items(page_size)
  var text = "LIST {page.size} {if lines.size > page.size { "MORE" } else { "END" }}"
  for line in page { text.add("\n{line}") }

  text
}
