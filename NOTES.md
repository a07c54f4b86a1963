# Notes

## Open questions
SPEC.md is a brief, so these were decided here. The owner may want them otherwise.

- **What is birth order?** It's taken as the order within one delivery, so a single child is 1. Forms with different orders are never suspected of being one birth, even from different offices. So a second report with the wrong order gets a number of its own, until a registrar links it.
- **What makes a suspected duplicate?** The same birth order, and either a parent in common with dates at most 180 days apart, or the same date and place with no parent to tell the two apart. A second report whose year is wrong looks like a sibling, and gets a number.
- **What about a second report from the same office?** It's held too, since it may be a twin whose order was mistyped.
- **Who may send what?** Each office and each registrar has a token. Datagrams aren't encrypted, so real records would need a private network.
- **How much may an office learn of other forms?** HELD tells it that some form resembles its own, so by filing a made-up form it can find out whether a parent has a child on record near a date. That form stays on file, for a registrar to find. Serials count up, so a new number also tells it how many have been issued.
- **What does a number look like?** A ten-digit serial and a check digit. It holds no date or place, since those can be corrected. Serials count up, so a desk that's restored from an old copy of its data would issue some of them again.

## Rules that must always hold
1. Sending an accepted request again never creates another number or changes anything, however late it arrives, and even after a restart.
2. What the desk has told an office is never lost in a crash.
3. Twins with different birth orders never share a number.
4. A suspected duplicate gets no number until a registrar decides, and only a registrar can merge it. No office can make a shared number another child's.
5. A number belongs to one form for ever, and a form never gets a second number of its own.
6. A number with one wrong digit, or two neighboring digits swapped, is never taken for another.
7. An office can read and change only its own forms, and can't decide a review. Of other forms it learns only whether any resembles one of its own or is merged with it, the number that a registrar merges its form into, and how many numbers have been issued.
8. A good request is accepted, a decision does what the registrar asked, and the number in a reply is the one that was saved.
9. With `DATA_THERE=1`, a desk whose data is missing doesn't start.

## Other rules
- Requests are the same if they mean the same. The tag, the sender's address, spacing, the case of a code and leading zeros don't count. The same decision from another registrar is `stale`.
- A refused request isn't remembered, so a later copy of it may be accepted.
- A registrar can decide any form, and not only a held one, so a mistake can be reversed. A form that's made NEW again gets its old number back.
- An issued form stays issued after a correction, unless it then resembles a form that isn't merged with it. That's so even if a registrar has told the two apart before.
- While a corrected form is held, those that are merged with it keep its number.
- Correcting a held, merged or rejected form leaves it held. A HELD reply never has a number.
- Later forms are compared with a form's latest details, whether it's issued, held or merged.
- A form can't give one reference for both parents.
- An office's quota never stops a retransmission or a registrar.
- A full or failing disk gives `ERR try_again`.
- Tokens are read at startup. The server won't start if an office and a registrar share one, and one of under 16 bytes never gets a reply.
