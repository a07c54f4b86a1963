# Notes

## Rules that must always hold
1. An accepted request is answered when it's sent again, and never creates another number or changes anything. That's so however late it arrives, even after a restart or a change to the rules.
2. A good request is accepted, a decision does what the registrar asked, and the number in a reply is the one that was saved.
3. What the desk has told an office is never lost in a crash. With `DATA_THERE=1`, a desk whose data is missing doesn't start.
4. Twins with different birth orders never share a number.
5. A suspected duplicate gets no number until a registrar decides, and only a registrar can merge it.
6. No office can make a number another child's, whether or not forms share it. However many corrections it sends, an issued form still resembles the birth that its number was last granted for.
7. No request makes a form ISSUED while another ISSUED form has the same mother, date and birth order.
8. Only a registrar can change a rejected form, or give its birth a number, whether that's filed again or another form is corrected into it. The exception is an issued form that already resembled the rejected one: a correction that brings it closer isn't held, and HISTORY shows it.
9. A number belongs to one form for ever, and a form never gets a second number of its own. FIND leads to that form after any correction, decision or restart, and changes nothing.
10. A number with one wrong digit, or two neighboring digits swapped, is never taken for another.
11. An office can read and change only its own forms, and can't decide a review. What it gets from CHANGES or HISTORY depends on its own forms alone. Of other forms it learns only whether any is a reason to hold one of its own or is merged with it, the number that a registrar merges its form into, and how many numbers have been issued.
12. An office that starts CHANGES from 0, and always asks after the last mark that it received, has every one of its forms as it then stands on reaching END. That's so whatever is lost, repeated or changed between pages, even across a crash.
13. Every accepted change has exactly one line of history, and that line never changes.

## Other rules
- A number is a serial that counts up from 1000000001, and a check digit. It holds no date or place, since those can be corrected. A lower one is `bad_number`, even if its check digit is right.
- A form can't give one reference for both parents. A reference's leading zeros count, and swapping the mother and the father is a change.
- Requests are the same if they mean the same. The tag, the sender's address, spacing, the case of a code or a parent, and leading zeros in a form's number, a revision or an order don't count. Nor does the revision after SAME's number, once that merge has been made. The same decision from another registrar is `stale`.
- A registrar can decide any form, and not only a held one, so a mistake can be reversed. A form that's made NEW again gets its old number back.
- A correction holds an issued form that then resembles an issued or held one, even if a registrar has told the two apart before.
- `future_date` and `old_date` rank after a malformed part and `denied`, and before every other error. `unrelated`, `already_issued`, `form_rejected` and `no_change` rank last, and `form_rejected` before `no_change`.
- A mark or a revision after AFTER may have any number of digits. So a huge one gets `no_such_mark` or an empty list, and isn't malformed.
- An office's quota never stops a retransmission, a registrar or a request that only reads.
- A full or failing disk gives `ERR try_again`.
- Tokens are read at startup, and the server won't start if two names share one.
- Older data may have two ISSUED forms with one mother, date and order. Both stay so, and NEW on either gets `already_issued` while the other does.
- Older data may have a form that's dated before 1900. It can be resent, shown, decided, and corrected to a good date.
- Forms in older data get their marks once, as if each office's revisions had been made one form after another, in order of form number.
