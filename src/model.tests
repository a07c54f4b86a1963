// Compares the register with a slow model that's written from README.md. The model has no indexes,
// and calls none of the register's code.
import time
import ./birth { Birth, BirthOrder, Code, Parent }
import ./forms { FormId, Revision, Standing }
import ./number { Serial }
import ./state { Action, Change, State }

// There are few of each thing, so that random steps often meet.
type Two = Int where 0 <= it < 2
type Four = Int where 0 <= it < 4
type Details { day: Four, place: Two, mother: Four, father: Four, is_second: Bool }

type Step =
  | register(Two, Four, Details)
  | correct(Four, Details, is_stale: Bool)
  | new(Four)
  | same(Four, serial: Four)
  | reject(Four)
  | resend(u8)

const today = time.Date { year: 2027, month: 1, day: 7 }
const offices: List<Code> = ["savar", "teknaf"]
const parents: List<Parent?> = [none, "a", "b", "c"]

fn Details.birth(self) -> Birth {
  Birth {
    date: today.plus_days(-[0, 1, 181, 182][@day]) else panic("it's a recent date"),
    place: offices[@place],
    mother: parents[@mother],
    father: parents[@father],
    order: if @is_second { 2 } else { 1 },
  }
}

type Row { id: FormId, birth: Birth, standing: Standing = :held, serial: Serial? = none }
type Model { rows: List<Row> = [], accepted: List<Change> = [] }

fn may_be_one_birth(a: Birth, b: Birth) -> Bool {
  in_common = [a.mother, a.father].any(p => p is not none and [b.mother, b.father].has(p))
  comparable = (a.mother is not none and b.mother is not none)
    or (a.father is not none and b.father is not none)
  days = (a.date.day_number() - b.date.day_number()).abs()
  a.order == b.order
    and ((in_common and days <= 180) or (not comparable and days == 0 and a.place == b.place))
}

fn Row.is_duplicate_of(self, other: Row) -> Bool {
  other.serial is some(serial) and @standing == :duplicate(serial)
}

fn Model.matches(self, row: Row) -> List<FormId> {
  others = @rows.filter(
    other => other.id != row.id and other.standing != :rejected and not other.is_duplicate_of(row)
  )
  others.filter(other => may_be_one_birth(row.birth, other.birth)).map(other => other.id).sorted()
}

fn Model.revision(self, id: FormId) -> Revision { @accepted.count(change => change.id == id) }

// Returns the form as the change leaves it, or none if it's refused.
fn Model.outcome(self, change: Change) -> Row? {
  if change.revision != @revision(change.id) { return none }
  var row = match change.action {
    :register(birth) => Row { id: change.id, birth }
    else => copy try @rows.first_where(row => row.id == change.id)
  }

  has_duplicates = @rows.any(other => other.is_duplicate_of(row))
  row.standing = match change.action {
    :register(_) => if @matches(row).is_empty() { :issued } else { :held }
    :correct(birth) => {
      if has_duplicates and birth.order != row.birth.order { return none }
      merges_stand = not has_duplicates or may_be_one_birth(row.birth, birth)
      row.birth = birth
      if row.standing == :issued and merges_stand and @matches(row).is_empty() {
        :issued
      } else {
        :held
      }
    }
    :decide(_, :new) => :issued
    :decide(_, :reject) => if has_duplicates { return none } else { :rejected }
    :decide(_, :same(serial)) => {
      original = try @rows.first_where(other => other.serial == serial and other.id != row.id)
      if has_duplicates or original.standing != :issued or original.birth.order != row.birth.order {
        return none
      }

      :duplicate(serial)
    }
  }

  if row.standing == :issued and row.serial is none {
    row.serial = Serial(1_000_000_001 + @rows.count(other => other.serial is not none))
  }

  row
}

// Returns false if the change is refused.
fn Model.apply(edit self, change: Change) -> Bool {
  if @accepted.has(change) { return true }
  row = @outcome(change) else return false
  @rows.retain(other => other.id != row.id)
  @rows.push(row)
  @accepted.push(change)
  true
}

// Aims a step at a form or a request that exists, if there's one.
fn Model.change_for(self, step: Step) -> Change? {
  if step is :register(office, form, details) {
    return Change { id: (offices[office], form), revision: 0, action: :register(details.birth()) }
  }

  if @rows.is_empty() { return none }
  match step {
    :register(_, _, _) => panic("it was handled above")
    :correct(at, details, is_stale) => {
      change = @change_to(at, :correct(details.birth()))
      if is_stale { Change { ..change, revision: change.revision - 1 } } else { change }
    }
    :new(at) => @change_to(at, :decide("nasrin", :new))
    :same(at, serial) => @change_to(at, :decide("nasrin", :same(1_000_000_001 + serial)))
    :reject(at) => @change_to(at, :decide("nasrin", :reject))
    :resend(at) => @accepted[Int(at) % @accepted.size]
  }
}

fn Model.change_to(self, at: Four, action: Action) -> Change {
  id = @rows[at % @rows.size].id
  Change { id, revision: @revision(id), action }
}

test "the register agrees with the model" (steps: [Step; 40]) {
  var register = State.new(), model = Model {}
  for step in steps {
    change = model.change_for(step) else continue
    if model.apply(change) {
      expect register.apply(change, today) == register.form(change.id)
    } else {
      expect register.apply(change, today) fails _
    }

    expect register.forms.size() == model.rows.size
    for row in model.rows {
      form = register.form(row.id)
      expect (form.birth, form.standing, form.serial) == (row.birth, row.standing, row.serial)
      expect form.revision == model.revision(row.id)
      expect register.matches(row.id, none, 99) == model.matches(row)
    }

    held = model.rows.filter(row => row.standing == :held).map(row => row.id)
    expect register.held(none, 99) == held.sorted()
  }
}
