// Compares the register, and the whole desk, with a slow model that's written from README.md. The
// model has no indexes, and calls none of the desk's code but `number.format`.
import time
import ./birth { Birth, BirthOrder, Code, Parent }
import ./forms { Form, FormId, Mark, Revision, Standing }
import ./number { Serial }
import ./state { Action, Change, Refusal, State }

// There are few of each thing, so that random steps often meet.
pub type Two = Int where 0 <= it < 2
pub type Four = Int where 0 <= it < 4
pub type Details { day: Four, place: Two, mother: Four, father: Four, is_second: Bool }

pub type Step =
  | register(Two, Four, Details)
  | correct(Four, Details, is_stale: Bool)
  | amend(Four, part: Four, Details)         // It corrects just the date, the place or one parent.
  | misdate(Four, Details, is_filing: Bool)  // The date is the last one that's too old.
  | new(Four)
  | same(Four, serial: Four, lag: Four)  // With a lag of 3, the registrar saw an earlier revision.
  | reject(Four)
  | resend(u8)

const today = time.Date { year: 2027, month: 1, day: 7 }
const offices: List<Code> = ["savar", "teknaf"]
const parents: List<Parent?> = [none, "a", "b", "c"]

fn Details.birth(self) -> Birth {
  Birth {
    date: today.plus_days(-[0, 1, 181, 182][@day]) else panic("it's a recent date"),
    place: offices[@place],
    mother: parents[@mother],
    father: parents[@father],
    order: if @is_second { 2 } else { 1 },
  }
}

type Row {
  id: FormId,
  birth: Birth,
  granted_birth: Birth,  // its details when it was last decided NEW, or else when it was filed
  standing: Standing = :held,
  serial: Serial? = none,
}

// `outcomes` has the form as each accepted change left it.
type Model { rows: List<Row> = [], accepted: List<Change> = [], outcomes: List<Row> = [] }

fn have_common_parent(a: Birth, b: Birth) -> Bool {
  [a.mother, a.father].any(p => p is not none and [b.mother, b.father].has(p))
}

fn may_be_one_birth(a: Birth, b: Birth) -> Bool {
  in_common = have_common_parent(a, b)
  comparable = (a.mother is not none and b.mother is not none)
    or (a.father is not none and b.father is not none)
  days = (a.date.day_number() - b.date.day_number()).abs()
  a.order == b.order
    and ((in_common and days <= 180) or (not comparable and days == 0 and a.place == b.place))
}

fn is_one_mothers_child(a: Birth, b: Birth) -> Bool {
  a.mother is not none and (a.mother, a.date, a.order) == (b.mother, b.date, b.order)
}

// What a registrar's merge rests on. The place counts only if no parent is known.
fn identity(birth: Birth) -> (time.Date, Parent?, Parent?, Code?) {
  is_foundling = birth.mother is none and birth.father is none
  (birth.date, birth.mother, birth.father, if is_foundling { birth.place } else { none })
}

fn Row.is_duplicate_of(self, other: Row) -> Bool {
  other.serial is some(serial) and @standing == :duplicate(serial)
}

fn Model.suspects(self, row: Row) -> List<Row> {
  others = @rows.filter(other => other.id != row.id and not other.is_duplicate_of(row))
  others.filter(other => may_be_one_birth(row.birth, other.birth))
}

fn Model.matches(self, row: Row) -> List<FormId> {
  merged = @rows.filter(other => other.is_duplicate_of(row))
  (@suspects(row) + merged).map(other => other.id).sorted()
}

fn Model.held(self) -> List<FormId> {
  @rows.filter(row => row.standing == :held).map(row => row.id).sorted()
}

// The form that each of an office's accepted changes was made to, in order.
fn Model.changed(self, office: Code) -> List<FormId> {
  @accepted.map(change => change.id).filter(id => id.0 == office)
}

fn Model.revision(self, id: FormId) -> Revision { @accepted.count(change => change.id == id) }

fn Model.row(self, id: FormId) -> Row fails Refusal {
  copy @rows.first_where(row => row.id == id) else fail :no_such_form
}

// Returns the form as the change leaves it.
fn Model.outcome(self, change: Change) -> Row fails Refusal {
  if change.action is :register(birth) | :correct(birth) and birth.date.year < 1900 {
    fail :old_date
  }

  is_filing = change.action is :register(_)
  var row = if change.action is :register(birth) {
    Row { id: change.id, birth, granted_birth: birth }
  } else {
    @row(change.id)
  }

  if change.revision != @revision(change.id) {
    fail if is_filing { :form_in_use } else { :stale }
  }

  has_duplicates = @rows.any(other => other.is_duplicate_of(row))
  row.standing = match change.action {
    :register(_) => if @suspects(row).is_empty() { :issued } else { :held }
    :correct(birth) => {
      if has_duplicates and birth.order != row.birth.order { fail :has_duplicates }
      if row.standing == :rejected { fail :form_rejected }
      if details_text(birth) == details_text(row.birth) { fail :no_change }
      merges_stand = not has_duplicates or identity(row.birth) == identity(birth)
      resembled = @suspects(row)
      row.birth = birth
      is_clear = @suspects(row).all(other => other.standing == :rejected and resembled.has(other))
      is_own = may_be_one_birth(row.granted_birth, birth)
      if row.standing == :issued and merges_stand and is_clear and is_own { :issued } else { :held }
    }
    :decide(_, :new) => {
      rivals = @rows.filter(other => other.id != row.id and other.standing == :issued)
      if rivals.any(other => is_one_mothers_child(row.birth, other.birth)) { fail :already_issued }
      row.granted_birth = row.birth
      :issued
    }
    :decide(_, :reject) => if has_duplicates { fail :has_duplicates } else { :rejected }
    :decide(_, :same(serial, original_revision)) => {
      original = @rows.first_where(
        other => other.serial == serial and other.id != row.id and other.standing == :issued
      ) else fail :no_such_number
      if @revision(original.id) != original_revision { fail :stale }
      if original.birth.order != row.birth.order { fail :other_order }
      if has_duplicates { fail :has_duplicates }
      is_same_event =
        (original.birth.date, original.birth.place) == (row.birth.date, row.birth.place)
      if not is_same_event and not have_common_parent(original.birth, row.birth) { fail :unrelated }
      :duplicate(serial)
    }
  }

  if row.standing == :issued and row.serial is none {
    row.serial = Serial(1_000_000_001 + @rows.count(other => other.serial is not none))
  }

  row
}

// Returns why the change is refused, or none if it's accepted.
fn Model.apply(edit self, change: Change) -> Refusal? {
  if @accepted.has(change) { return none }
  row = @outcome(change) catch reason { return reason }
  @rows.retain(other => other.id != row.id)
  @rows.push(row)
  @accepted.push(change)
  @outcomes.push(row)
  none
}

// Aims a step at a form or a request that exists, if there's one.
fn Model.change_for(self, step: Step) -> Change? {
  if step is :register(office, form, details) {
    return Change { id: (offices[office], form), revision: 0, action: :register(details.birth()) }
  }

  if @rows.is_empty() { return none }
  match step {
    :register(_, _, _) => panic("it was handled above")
    :correct(at, details, is_stale) => {
      change = @change_to(at, :correct(details.birth()))
      if is_stale { Change { ..change, revision: change.revision - 1 } } else { change }
    }
    :amend(at, part, details) => {
      (was, drawn) = (@rows[at % @rows.size].birth, details.birth())
      birth = match part {
        0 => Birth { ..was, date: drawn.date }
        1 => Birth { ..was, place: drawn.place }
        2 => Birth { ..was, mother: drawn.mother }
        else => Birth { ..was, father: drawn.father }
      }

      @change_to(at, :correct(birth))
    }
    :misdate(at, details, is_filing) => {
      birth = Birth { ..details.birth(), date: time.Date { year: 1899, month: 12, day: 31 } }
      if is_filing {
        Change { id: (offices[0], at), revision: 0, action: :register(birth) }
      } else {
        @change_to(at, :correct(birth))
      }
    }
    :new(at) => @change_to(at, :decide("nasrin", :new))
    :same(at, nth, lag) => {
      serial: Serial = 1_000_000_001 + nth
      original = @rows.first_where(row => row.serial == serial)
      seen = if original is some(row) { @revision(row.id) - lag / 3 } else { 1 }
      @change_to(at, :decide("nasrin", :same(serial, seen)))
    }
    :reject(at) => @change_to(at, :decide("nasrin", :reject))
    :resend(at) => @accepted[Int(at) % @accepted.size]
  }
}

fn Model.change_to(self, at: Four, action: Action) -> Change {
  id = @rows[at % @rows.size].id
  Change { id, revision: @revision(id), action }
}

test "the register agrees with the model" (steps: [Step; 40]) {
  var register = State.new(), model = Model {}
  for step in steps {
    change = model.change_for(step) else continue
    if model.apply(change) is some(reason) {
      expect register.apply(change, today) fails reason
    } else {
      expect register.apply(change, today) == register.form(change.id)
    }

    expect register.forms.size() == model.rows.size
    for row in model.rows {
      form = register.form(row.id)
      expect (form.birth, form.standing, form.serial) == (row.birth, row.standing, row.serial)
      expect form.revision == model.revision(row.id)
      expect register.matches(row.id, none, 99) == model.matches(row)
    }

    expect register.held(none, 99) == model.held()
  }

  // A page can start after any form, even one that isn't in its list.
  for last in model.rows {
    expect register.held(last.id, 2) == model.held().filter(id => id > last.id).first_items(2)
    for row in model.rows {
      later = model.matches(row).filter(id => id > last.id)
      expect register.matches(row.id, last.id, 2) == later.first_items(2)
    }
  }
}

test "pages of a crowd's matches skip and repeat nothing" (
  crowd: [(Two, Details); 30],
  page_size: Four,
) {
  var register = State.new(), model = Model {}
  for form, (office, details) in crowd {
    change = Change { id: (offices[office], form), revision: 0, action: :register(details.birth()) }
    expect model.apply(change) is none
    _ = register.apply(change, today)
  }

  for row in model.rows {
    var listed = List<FormId>()
    for expected in model.matches(row).chunks(page_size + 1) {
      expect register.matches(row.id, listed.last(), page_size + 1) == expected
      listed.extend(expected)
    }

    expect register.matches(row.id, listed.last(), page_size + 1).is_empty()
  }
}

test "a registrar is shown why a form lost its number, and all who'd share it" (steps: [Step; 40]) {
  var register = State.new(), model = Model {}
  for step in steps {
    change = model.change_for(step) else continue
    was_issued = register.forms.get(change.id)?.standing == :issued
    _ = model.apply(change)
    form = register.apply(change, today) catch _ { continue }
    if was_issued and form.standing == :held {
      // The reason is another form, or else the details that HISTORY gives for an earlier revision.
      expect not register.matches(change.id, none, 99).is_empty()
        or not may_be_one_birth(model.row(change.id).granted_birth, form.birth)
    }

    for (id, own) in register.forms.all().to_list() {
      for (other_id, other) in register.forms.all().to_list() {
        if other_id != id and own.serial is not none and other.number() == own.serial {
          expect register.matches(id, none, 99).has(other_id)
        }
      }
    }
  }
}

test "an issued form always resembles the birth that its number was granted for" (
  steps: [Step; 40],
) {
  var register = State.new(), model = Model {}, granted_birth = Map<FormId, Birth>()
  for step in steps {
    change = model.change_for(step) else continue
    _ = model.apply(change)
    form = register.apply(change, today) catch _ { continue }
    is_latest = form.revision == change.revision + 1
    if is_latest and change.action is :register(_) | :decide(_, :new) {
      granted_birth[change.id] = form.birth
    }

    if form.standing == :issued {
      expect may_be_one_birth(granted_birth[change.id], form.birth)
    }
  }
}

test "an office that reads pages between changes has all its forms at each end" (
  steps: [(Step, Four); 60],
) {
  var register = State.new(), model = Model {}
  var known = Map<FormId, Form>(), mark: Mark = 0
  for (step, page_size) in steps {
    change = model.change_for(step) else continue
    _ = model.apply(change)
    _ = register.apply(change, today) catch _ { continue }

    // With a size of 0, the page is lost.
    page = register.changes("savar", mark, u8(page_size))
    for (id, form) in page {
      known[id] = form
      mark = form.mark
    }

    if page.size < page_size { expect known == register.forms.all().under("savar").to_map() }
  }
}

// ## The whole desk
// main.tests sends these steps to the server as datagrams, and compares every reply.

// Who sends a request. Savar and Teknaf are offices, and Nasrin and Habib are registrars.
pub type Sender = savar | teknaf | nasrin | habib | stranger

pub type DeskStep =
  | change(Step)  // from the one who may send it
  | change_as_anyone(Step, Sender)
  | show(Two, Four, Sender)
  | find(serial: Four, Sender)
  | matches(Two, Four, Sender)
  | queue(Sender)
  | changes(Two, after: u8, Sender)
  | history(Two, Four, after: Four, Sender)

pub data Exchange { sender: Sender, request: Text, reply: Text }

// Returns the request for each step, with the reply that it has to get. It ends by reading every
// form, so that a request which was denied but saved is noticed.
pub fn exchanges(steps: [DeskStep]) -> List<Exchange> {
  var model = Model {}, all = List<Exchange>()
  for step in steps {
    all.push(match step {
      :change(inner) => {
        change = model.change_for(inner) else continue
        model.send(change, rightful_sender(change))
      }
      :change_as_anyone(inner, sender) => model.send(model.change_for(inner) else continue, sender)
      :show(office, form, sender) => model.show((offices[office], form), sender)
      :find(nth, sender) => model.find(1_000_000_001 + nth, sender)
      :matches(office, form, sender) => model.list_matches((offices[office], form), sender)
      :queue(sender) => model.queue(sender)
      :changes(office, after, sender) => {
        mark = Int(after) % (model.changed(offices[office]).size + 2)
        model.list_changes(offices[office], mark, sender)
      }
      :history(office, form, after, sender) =>
        model.list_history((offices[office], form), after, sender)
    })
  }

  for office in offices {
    for form in 0..4 {
      all.push(model.show((office, form), :habib))
      all.push(model.list_history((office, form), 0, :habib))
    }

    all.push(model.list_changes(office, 0, :habib))
  }

  // The eight forms can't have been issued the ninth number.
  for nth in 0..9 { all.push(model.find(Serial(1_000_000_001 + nth), :habib)) }

  all
}

fn Sender.is_registrar(self) -> Bool { self is :nasrin | :habib }

fn Sender.may_read(self, office: Code) -> Bool { @is_registrar() or @name == office }

fn rightful_sender(change: Change) -> Sender {
  name = if change.action is :decide(registrar, _) { registrar } else { change.id.0 }
  Sender.from_name(name) else panic("the model uses only these names")
}

fn Model.send(edit self, take change: Change, sender: Sender) -> Exchange {
  form = "{change.id.0} {change.id.1}"
  request = match change.action {
    :register(birth) => "REGISTER {form} {details_text(birth)}"
    :correct(birth) => "CORRECT {form} {change.revision} {details_text(birth)}"
    :decide(_, :new) => "DECIDE {form} {change.revision} NEW"
    :decide(_, :same(serial, original_revision)) => {
      seen = if original_revision == 1 { "" } else { " {original_revision}" }
      "DECIDE {form} {change.revision} SAME {number.format(serial)}{seen}"
    }
    :decide(_, :reject) => "DECIDE {form} {change.revision} REJECT"
  }

  // A stranger's request isn't even read.
  if sender != :stranger and change.action is :register(birth) | :correct(birth) {
    if birth.mother is not none and birth.mother == birth.father {
      return Exchange { sender, request, reply: "ERR bad_parent" }
    }
  }

  if change.action is :decide(_, decision) and sender.is_registrar() {
    change = Change { ..change, action: :decide(Code(sender.name), decision) }
  }

  if sender != rightful_sender(change) { return Exchange { sender, request, reply: "ERR denied" } }
  if @apply(change) is some(reason) {
    return Exchange { sender, request, reply: "ERR {reason.name}" }
  }

  Exchange { sender, request, reply: @standing_text(change.id) }
}

fn Model.show(self, id: FormId, sender: Sender) -> Exchange {
  reply = if not sender.may_read(id.0) {
    "ERR denied"
  } else {
    @full_text(id) catch reason { "ERR {reason.name}" }
  }

  Exchange { sender, request: "SHOW {id.0} {id.1}", reply }
}

fn Model.find(self, serial: Serial, sender: Sender) -> Exchange {
  reply = if @rows.first_where(row => row.serial == serial) is some(row) {
    @show(row.id, sender).reply
  } else if sender == :stranger {
    "ERR denied"
  } else {
    "ERR no_such_number"
  }

  Exchange { sender, request: "FIND {number.format(serial)}", reply }
}

fn Model.list_matches(self, id: FormId, sender: Sender) -> Exchange {
  reply = if sender.is_registrar() {
    @list_text(@matches(@row(id))) catch reason { "ERR {reason.name}" }
  } else {
    "ERR denied"
  }

  Exchange { sender, request: "MATCHES {id.0} {id.1}", reply }
}

fn Model.queue(self, sender: Sender) -> Exchange {
  Exchange {
    sender,
    request: "QUEUE",
    reply: if sender.is_registrar() { @list_text(@held()) } else { "ERR denied" },
  }
}

fn Model.list_changes(self, office: Code, after: Int, sender: Sender) -> Exchange {
  changed = @changed(office)
  var lines = List<Text>()
  for at, id in changed {
    is_latest = not changed[at + 1..].has(id)
    if is_latest and at + 1 > after { lines.push("{at + 1} {@full_text(id)}") }
  }

  reply = if not sender.may_read(office) {
    "ERR denied"
  } else if after > changed.size {
    "ERR no_such_mark"
  } else {
    page_text(lines)
  }

  Exchange { sender, request: "CHANGES {office}{after_text(after)}", reply }
}

fn Model.list_history(self, id: FormId, after: Int, sender: Sender) -> Exchange {
  var lines = List<Text>()
  for at, change in @accepted {
    if change.id == id {
      lines.push("{lines.size + 1} {history_text(change, @outcomes[at])}")
    }
  }

  reply = if not sender.may_read(id.0) {
    "ERR denied"
  } else if lines.is_empty() {
    "ERR no_such_form"
  } else {
    page_text(lines[min(after, lines.size)..])
  }

  Exchange { sender, request: "HISTORY {id.0} {id.1}{after_text(after)}", reply }
}

// A scene begins on this day.
const scene_day = "2027-03-01"

fn history_text(change: Change, left: Row) -> Text {
  action = match change.action {
    :register(_) => "REGISTER"
    :correct(_) => "CORRECT"
    :decide(_, :new) => "NEW"
    :decide(_, :same(_, _)) => "SAME"
    :decide(_, :reject) => "REJECT"
  }

  outcome: Text = match left.standing {
    :issued => "ISSUED {number.format(left.serial else panic("it's issued"))}"
    :held => "HELD -"
    :duplicate(serial) => "DUPLICATE {number.format(serial)}"
    :rejected => "REJECTED -"
  }

  text = "{scene_day} {rightful_sender(change).name} {action} {outcome}"
  if change.action is :decide(_, _) { text } else { "{text} {details_text(left.birth)}" }
}

fn after_text(after: Int) -> Text {
  if after == 0 { "" } else { " AFTER {after}" }
}

fn details_text(birth: Birth) -> Text {
  "{birth.date} {birth.place} {birth.mother else "-"} {birth.father else "-"} {birth.order}"
}

fn Model.standing_text(self, id: FormId) -> Text {
  row = @row(id)
  form = "{id.0} {id.1} {@revision(id)}"
  match row.standing {
    :issued => "ISSUED {form} {number.format(row.serial else panic("it's issued"))}"
    :held => "HELD {form}"
    :duplicate(serial) => "DUPLICATE {form} {number.format(serial)}"
    :rejected => "REJECTED {form}"
  }
}

fn Model.full_text(self, id: FormId) -> Text {
  "{@standing_text(id)} {details_text(@row(id).birth)}"
}

fn Model.list_text(self, ids: [FormId]) -> Text { page_text(ids.map(id => @full_text(id))) }

fn page_text(lines: [Text]) -> Text {
  var text = if lines.size > 5 { "LIST 5 MORE" } else { "LIST {lines.size} END" }
  for line in lines.first_items(5) { text.add("\n{line}") }
  text
}
