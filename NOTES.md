# Notes

## Rules that must always hold
1. An accepted request is answered when it's sent again, and never creates another number or changes anything. That's so however late it arrives, even after a restart or a change to the rules.
2. A good request is accepted, a decision does what the registrar asked, and the number in a reply is the one that was saved.
3. What the desk has told an office is never lost in a crash. With `DATA_THERE=1`, a desk whose data is missing doesn't start.
4. Twins with different birth orders never share a number.
5. A suspected duplicate gets no number until a registrar decides, and only a registrar can merge it.
6. No office can make a number another child's, whether or not forms share it. However many corrections it sends, an issued form still resembles the birth that its number was last granted for.
7. No request makes a form ISSUED while another ISSUED form has the same mother, date and birth order.
8. Only a registrar can change a rejected form, or give its birth a number, whether that's filed again or another form is corrected into it. The exception is an issued form that already resembled the rejected one: a correction that brings it closer isn't held, and HISTORY shows it.
9. A number belongs to one form for ever, and a form never gets a second number of its own. FIND leads to that form after any correction, decision or restart, and changes nothing.
10. A number with one wrong digit, or two neighboring digits swapped, is never taken for another.
11. An office can read and change only its own forms, and can't decide a review. What it gets from CHANGES or HISTORY depends on its own forms alone. Of other forms it learns only whether any is a reason to hold one of its own or is merged with it, the number that a registrar merges its form into, and how many numbers have been issued.
12. An office that starts CHANGES from 0, and always asks after the last mark that it received, has every one of its forms as it then stands on reaching END. That's so whatever is lost, repeated or changed between pages, even across a crash.
13. Every accepted change has exactly one line of history, and that line never changes.

## Other rules
- Birth order is the order within one delivery, so a single child is 1. A second report with the wrong order gets a number of its own. A registrar can reject it, but can't merge it until its office has corrected the order.
- README.md's rule for a suspected duplicate, with its 180 days, applies within one office too. A second report that it misses gets a number, as when the year is wrong but possible, or the only parent's reference is mistyped or has lost a leading zero.
- A refusal isn't remembered, so a late copy of a refused request is accepted if the reason has gone, as when a CORRECT overtakes its REGISTER. It's still made only once.
- An office may learn what HELD and a new number tell it. With a made-up form it can find out whether a parent has a child on record near a date, and with about nine the exact day. It can then correct those forms, which holds them if they no longer resemble what was filed, and HISTORY shows a registrar what they said before. Only its quota limits this.
- A number is a serial that counts up, and a check digit. It holds no date or place, since those can be corrected.
- An office's FIND gets `ERR denied` if the number was issued to another office's form, even when one of its own is merged with that form. It gets `no_such_number` only if the number was never issued, so a real certificate is never called unknown. The difference tells it how many numbers have been issued, as rule 11 allows.
- The first serial is 1000000001. A number below that is `bad_number` in FIND as in DECIDE, even if its check digit is right.
- Requests are the same if they mean the same. The tag, the sender's address, spacing, the case of a code or a parent, and leading zeros in a form's number, a revision or an order don't count. Nor does the revision after SAME's number, once that merge has been made. The same decision from another registrar is `stale`.
- A merge is `SAME number [revision]`, and is `stale` unless the number's form is at that revision, which is 1 if it's left out.
- A registrar can decide any form, and not only a held one, so a mistake can be reversed. A form that's made NEW again gets its old number back.
- Older data may have two ISSUED forms with one mother, date and order. Both stay so, and NEW on either gets `already_issued` while the other does.
- A correction holds an issued form that then resembles an issued or held one, even if a registrar has told the two apart before.
- Forms with different birth orders never resemble each other, so correcting an issued form's order holds it. So does correcting the date or the place of one whose number was granted with no parent named.
- While a corrected form is held, those that are merged with it keep its number.
- Correcting a held or merged form leaves it held. A HELD reply never has a number.
- Later forms are compared with a form's latest details, whatever its standing.
- Rejections in older data count too, but no form changes its standing when the data is opened.
- Forms in older data get their marks once, as if each office's revisions had been made one form after another, in order of form number.
- A mark or a revision after AFTER may have any number of digits. So a huge one gets `no_such_mark` or an empty list, and isn't malformed.
- `old_date` ranks among the errors as `future_date` does. A form that's already on file with such a date can still be resent, shown, decided, and corrected to a good date, which holds it if that's over 180 days away.
- `unrelated`, `already_issued`, `form_rejected` and `no_change` rank after every other error, and `form_rejected` before `no_change`. Swapping the mother and the father is a change.
- A form can't give one reference for both parents.
- An office's quota never stops a retransmission, a registrar or a request that only reads.
- A full or failing disk gives `ERR try_again`. So does full memory, even to a registrar's decision, since the whole register is kept there.
- Each office and each registrar has a token, which is sent unencrypted on a private network. Tokens are read at startup. The server won't start if an office and a registrar share one, but may with one that's short or has a space in it.
