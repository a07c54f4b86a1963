// Proves how little an office's request can find out about other forms. Nothing calls this code.
// The claims in desk.stet say that the reply is worded from this outcome alone, and that a request
// which an office may not send is denied without a look at the register. Those in queries.stet say
// that SHOW reads just the office's own form, and how little FIND says of another's number.
part of state

type Outcome = accepted(Form) | refused(Refusal)

// Filing or correcting a form ends the same way in two registers, whatever other forms they hold,
// as long as they agree on what its office may learn.
pub fn other_forms_stay_hidden(
  edit a: State,
  edit b: State,
  change: Change,
  today: time.Date,
) -> ProofOnly<Bool> fails nothing {
  claim result

  spec agree = a.is_valid()
    and b.is_valid()
    and agree_on_own(a, b, change)
    and agree_on_disclosed(a, b, change)
  in_a = outcome(edit a, change, today)
  in_b = outcome(edit b, change, today)
  proof_only(if agree { in_a == in_b })
}

fn outcome(edit state: State, change: Change, today: time.Date) -> Outcome {
  :accepted(state.apply(change, today) catch reason { return :refused(reason) })
}

// The office's own data: this form, what was done to this revision, and how much of its quota is
// used.
spec fn agree_on_own(a: State, b: State, change: Change) -> Bool {
  (office, form_number) = change.id
  key = (office, form_number, change.revision)
  a.forms.row(change.id) == b.forms.row(change.id)
    and a.history.row(key) == b.history.row(key)
    and a.history.count_in(:under(office)) == b.history.count_in(:under(office))
}

// All that an office may learn of other forms. Adding to this tells offices more, so say so in
// README.md.
spec fn agree_on_disclosed(a: State, b: State, change: Change) -> Bool {
  id = change.id
  match (change.action, a.forms.row(id)) {
    // Whether any form resembles a new one, and if none does, the next number.
    (:register(birth), none) => {
      is_held = a.has_lookalike(id, birth, none)
      is_held == b.has_lookalike(id, birth, none)
        and (is_held or a.next_serial() == b.next_serial())
    }
    // Whether any is merged with a corrected one, and if that's issued, whether any resembles it,
    // apart from those and the rejected ones that it resembled already.
    (:correct(birth), some(form)) => a.is_merged_into(form) == b.is_merged_into(form)
      and if form.standing is :issued {
        a.has_lookalike(id, birth, form) == b.has_lookalike(id, birth, form)
      }
    (:register(_), some(_)) | (:correct(_), none) => true
    (:decide(_, _), _) => false  // No office can send this.
  }
}
