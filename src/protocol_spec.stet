// What README.md says that datagrams mean, for the claims about requests and replies. It calls
// none of the code that reads or words them.
part of protocol

spec fn has_envelope(words: [List<u8>]) -> Bool {
  words.size >= 2
    and words[0].size <= 32
    and words[0].all(c => 33 <= c <= 126)
    and words[1].size >= 16
}

// Whether the words after a datagram's token are this request.
pub spec fn asks_for(words: [Str], request: Request) -> Bool {
  match request {
    :register(id, birth) => words.size == 8
      and words[0] == "REGISTER"
      and names_form(words[1], words[2], id)
      and gives_details(words[3..], birth)
    :correct(id, revision, birth) => words.size == 9
      and words[0] == "CORRECT"
      and names_form(words[1], words[2], id)
      and words[3].parse_digits(10) == revision
      and gives_details(words[4..], birth)
    :decide(id, revision, decision) => words.size >= 5
      and words[0] == "DECIDE"
      and names_form(words[1], words[2], id)
      and words[3].parse_digits(10) == revision
      and gives_decision(words[4..], decision)
    :show(id) => words.size == 3 and words[0] == "SHOW" and names_form(words[1], words[2], id)
    :find(serial) =>
      words.size == 2 and words[0] == "FIND" and number.spells(words[1].bytes, serial)
    :queue(after) => words.size >= 1 and words[0] == "QUEUE" and gives_cursor(words[1..], after)
    :matches(id, after) => words.size >= 3
      and words[0] == "MATCHES"
      and names_form(words[1], words[2], id)
      and gives_cursor(words[3..], after)
    :changes(office, after) => words.size >= 2
      and words[0] == "CHANGES"
      and words[1].lower_ascii() == office
      and gives_count(words[2..], after)
    :history(id, after) => words.size >= 3
      and words[0] == "HISTORY"
      and names_form(words[1], words[2], id)
      and gives_count(words[3..], after)
  }
}

spec fn names_form(office: Str, form: Str, id: FormId) -> Bool {
  office.lower_ascii() == id.0 and form.parse_digits(10) == id.1
}

spec fn gives_details(words: [Str], birth: Birth) -> Bool {
  words.size == 5
    and time.parsed_date(words[0].bytes) == birth.date
    and words[1].lower_ascii() == birth.place
    and names_parent(words[2], birth.mother)
    and names_parent(words[3], birth.father)
    and words[4].parse_digits(10) == birth.order
    and (birth.mother is none or birth.mother != birth.father)
}

spec fn names_parent(word: Str, parent: Parent?) -> Bool {
  if parent is some(known) { word.lower_ascii() == known } else { word == "-" }
}

spec fn gives_decision(words: [Str], decision: Decision) -> Bool {
  match decision {
    :new => words.size == 1 and words[0] == "NEW"
    :same(serial, original_revision) => 2 <= words.size <= 3
      and words[0] == "SAME"
      and number.spells(words[1].bytes, serial)
      and if words.size == 3 {
        words[2].parse_digits(10) == original_revision
      } else {
        original_revision == 1
      }
    :reject => words.size == 1 and words[0] == "REJECT"
  }
}

spec fn gives_cursor(words: [Str], after: FormId?) -> Bool {
  id = after else return words.size == 0
  words.size == 3 and words[0] == "AFTER" and names_form(words[1], words[2], id)
}

// A whole number that's too large to hold is taken for the largest that isn't.
spec fn gives_count(words: [Str], after: Int) -> Bool {
  if words.size == 0 { return after == 0 }
  words.size == 2
    and words[0] == "AFTER"
    and words[1].size > 0
    and words[1].bytes.all(c => '0' <= c <= '9')
    and after == min(value_of_digits(words[1].bytes, 10), Size.largest())
}

pub spec fn says_more(list: Str) -> Bool { list.starts_with("LIST 5 MORE") }

pub spec fn has_line(list: Str, line: Str) -> Bool { list.bytes.contains("\n".bytes + line.bytes) }
