# Notes

## Open questions
SPEC.md is a brief, so these were decided here. The owner may want them otherwise.

- **What is birth order?** It's taken as the order within one delivery, so a single child is 1. Forms with different orders are never suspected of being one birth, even from different offices. So a second report with the wrong order gets a number of its own. A registrar can reject it, but can't merge it until its office has corrected the order.
- **What makes a suspected duplicate?** The same birth order, and either a parent in common with dates at most 180 days apart, or the same date and place with no parent to tell the two apart. A second report whose year is wrong looks like a sibling, and gets a number, even if the year is 0027. So does one whose only parent's reference is mistyped, or has lost a leading zero. Refusing very old dates and checking references would need the owner's rules for them.
- **What about a second report from the same office?** It's held too, since it may be a twin whose order was mistyped.
- **Should a rejection outlast its form?** A rejected form holds up no other, so an office that files the same details under a new form number gets a number with no review. Holding those would also hold an honest report of a birth whose first form was turned down.
- **Should a refusal be final?** It isn't remembered, so a late copy of a refused request is accepted if the reason has gone, as when a CORRECT overtakes its REGISTER. It's still made only once. Remembering refusals would need an id on each request.
- **Who may send what?** Each office and each registrar has a token. Datagrams aren't encrypted, so real records would need a private network.
- **How much may an office learn of other forms?** HELD tells it that some form resembles its own, so by filing a made-up form it can find out whether a parent has a child on record near a date, and with about nine it can find the exact day. Those forms stay on file, but it can correct them to other details, and no request shows a registrar what they said before. Only its quota limits this. Serials count up, so a new number also tells it how many have been issued.
- **What does a number look like?** A ten-digit serial and a check digit. It holds no date or place, since those can be corrected. Serials count up, so a desk that's restored from an old copy of its data would issue some of them again, and so would one whose journal lost its end after a crash. Random serials would avoid that, though the lost forms would still get new numbers.

## Rules that must always hold
1. Sending an accepted request again never creates another number or changes anything, however late it arrives, and even after a restart.
2. What the desk has told an office is never lost in a crash.
3. Twins with different birth orders never share a number.
4. A suspected duplicate gets no number until a registrar decides, and only a registrar can merge it. No office can make a shared number another child's.
5. A number belongs to one form for ever, and a form never gets a second number of its own.
6. A number with one wrong digit, or two neighboring digits swapped, is never taken for another.
7. An office can read and change only its own forms, and can't decide a review. Of other forms it learns only whether any resembles one of its own or is merged with it, the number that a registrar merges its form into, and how many numbers have been issued.
8. A good request is accepted, a decision does what the registrar asked, and the number in a reply is the one that was saved.
9. With `DATA_THERE=1`, a desk whose data is missing doesn't start.

## Other rules
- Requests are the same if they mean the same. The tag, the sender's address, spacing, the case of a code or a parent, and leading zeros in a form's number, a revision or an order don't count. Nor does the revision after SAME's number, once that merge has been made. The same decision from another registrar is `stale`.
- A registrar can decide any form, and not only a held one, so a mistake can be reversed. A form that's made NEW again gets its old number back.
- An issued form stays issued after a correction, unless it then resembles a form that isn't merged with it. That's so even if a registrar has told the two apart before.
- While a corrected form is held, those that are merged with it keep its number.
- Correcting a held, merged or rejected form leaves it held. A HELD reply never has a number.
- Later forms are compared with a form's latest details, whether it's issued, held or merged.
- A form can't give one reference for both parents.
- An office's quota never stops a retransmission or a registrar.
- A full or failing disk gives `ERR try_again`. So does full memory, even to a registrar's decision, since the whole register is kept there.
- Tokens are read at startup. The server won't start if an office and a registrar share one, and one of under 16 bytes never gets a reply.
