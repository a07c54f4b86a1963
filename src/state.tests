const today = time.Date { year: 2027, month: 1, day: 7 }
const rina = Birth { date: today, place: "savar", mother: "m1", father: "f1", order: 1 }

fn filing(office: Code, form: FormNumber) -> Change {
  Change { id: (office, form), revision: 0, action: :register(rina) }
}

test "an office's quota doesn't stop its retransmissions, a registrar or another office" {
  var state = State {}
  for form in 0..2 { _ = state.apply(filing("savar", form), today, quota: 2) }

  correction = Change { id: ("savar", 1), revision: 1, action: :correct(rina) }
  expect state.apply(filing("savar", 2), today, quota: 2) fails :full
  expect state.apply(correction, today, quota: 2) fails :full

  misdated = Birth { ..rina, date: time.Date { year: 27, month: 1, day: 7 } }
  expect state.apply(
    Change { ..correction, action: :correct(misdated) },
    today,
    quota: 2,
  ) fails :old_date

  decision = Change { id: ("savar", 0), revision: 1, action: :decide("nasrin", :new) }
  expect state.apply(filing("savar", 0), today, quota: 2).standing == :issued
  expect state.apply(decision, today, quota: 2).standing == :issued
  expect state.apply(filing("savar-2", 0), today, quota: 2).standing == :held
}

test "a rejected or unchanged form's correction is refused last, and uses no quota" {
  var state = State {}
  _ = state.apply(filing("savar", 1), today)
  var correction = Change { id: ("savar", 1), revision: 1, action: :correct(rina) }
  reason = each(Refusal.no_change, Refusal.form_rejected)
  if reason is :form_rejected {
    _ = state.apply(Change { ..correction, action: :decide("nasrin", :reject) }, today)
    correction.revision = 2
  }

  used = correction.revision
  expect state.apply(correction, today, quota: used) fails :full
  expect state.apply(correction, today, quota: used + 1) fails reason
  expect state.apply(filing("savar", 2), today, quota: used + 1).mark == used + 1
}

test "an office that's full is still told of decisions, and of no other office's forms" {
  var state = State {}
  for office in ["sava", "savar", "savar-2"] {
    _ = state.apply(filing(Code(office), 1), today, quota: 1)
  }

  decision = Change { id: ("savar", 1), revision: 1, action: :decide("nasrin", :reject) }
  rejected = state.apply(decision, today, quota: 1)
  expect state.apply(filing("savar", 2), today, quota: 1) fails :full
  expect rejected.mark == 2 and state.changes("savar", each(0, 1), 9) == [(decision.id, rejected)]
  expect state.changes("savar", 3, 9) fails :no_such_mark
  expect state.past(decision.id, 1, 9)
    == [(2, Entry { action: :decide("nasrin", :reject), day: today, standing: :rejected })]
}

test "an office that's full can still find its forms" {
  var state = State {}
  _ = state.apply(filing("savar", 1), today, quota: 1)
  expect state.apply(filing("savar", 2), today, quota: 1) fails :full
  expect state.owner(number.first_serial) == ("savar", 1)
}

test "older forms get the same marks however the work is split up, and nothing else changes" {
  var state = State {}
  marks: List<(FormId, Mark)> = [
    (("savar", 10), 5),
    (("savar-2", 0), 2),
    (("savar", 1), 2),
    (("savar", 2), 4),
    (("savar", 100), 6),
  ]
  for at, (id, _) in marks {
    _ = state.apply(filing(id.0, id.1), today)
    if 1 <= at <= 3 {
      _ = state.apply(Change { id, revision: 1, action: :decide("nasrin", :reject) }, today)
    }

    _ = state.forms.update(id, form => { form.mark = 0 })
  }

  before = copy state
  batch: Size = each(1, 2, 5)
  while state.mark_old_forms(batch) {}

  for (id, mark) in marks { expect state.form(id) == Form { ..before.form(id), mark } }
}

test "an older NEW is known to have left its form issued" {
  action = SavedAction.decide("nasrin", :new)
  expect Entry.upgrade(action) == Entry { action, day: none, standing: :issued }
}

// Returns whether the store's rules allow this edit, once Savar's form 1 has the first number.
fn is_allowed(make_edit: fn(edit State)) -> Bool {
  var before = State {}
  _ = before.apply(filing("savar", 1), today)

  var after = copy before, tx = saved_state.fake_tx("", Moment.epoch())
  make_edit(edit after)
  saved_state.run_rules(before, after, edit tx)
  tx.broken_rule is none
}

test "the store refuses to forget a request, or to move a number" {
  id: FormId = ("savar", 1)
  expect is_allowed(state => {
    _ = state.forms.update(id, form => { form.birth.order = 2 })
  })

  expect not is_allowed(state => state.history.remove(("savar", 1, 0)))
  expect not is_allowed(state => state.owners.put(number.first_serial, Owner {
    form: ("savar", 2),
  }))

  expect not is_allowed(state => state.forms.remove(id))
  expect not is_allowed(state => {
    _ = state.forms.update(id, form => { form.serial = number.max_serial })
  })
}
