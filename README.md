# Birth Registration Number Desk

A UDP server that issues birth registration numbers over unreliable links. An office sends a form until it gets a reply. A retransmission gets the same number, a twin gets a new one, and a second report of a birth is held for a registrar.

It's a pilot for invented records. Datagrams and their tokens aren't encrypted, so keep it on a private network.

## Running it
Build it with `stet build`, and start it with a token of at least 16 bytes for each office and registrar. Use random ones, and not these. A token that's shorter, or has a space in it, may still let the server start, but it never gets a reply. At most it gets `ERR denied`, if 16 bytes or more come before the space.

```bash
OFFICES=savar:savar-demo-token-1,teknaf:teknaf-demo-token-2 REGISTRARS=nasrin:nasrin-demo-token-3 \
  tmp/main --listen 127.0.0.1:7400 --data data
```

In another bash shell:

```bash
exec 3<> /dev/udp/127.0.0.1/7400
ask() { echo "$*" >&3; timeout 2 dd bs=1200 count=1 status=none <&3; }

ask a savar-demo-token-1 REGISTER savar 17 2027-01-03 savar m501 f772 1
# a ISSUED savar 17 1 10000000016
ask a savar-demo-token-1 REGISTER savar 17 2027-01-03 savar m501 f772 1
# a ISSUED savar 17 1 10000000016
ask b savar-demo-token-1 REGISTER savar 18 2027-01-03 savar m501 f772 2
# b ISSUED savar 18 1 10000000027
ask c teknaf-demo-token-2 REGISTER teknaf 5 2027-01-04 dhaka m501 - 1
# c HELD teknaf 5 1
ask d nasrin-demo-token-3 MATCHES teknaf 5
# d LIST 1 END
# ISSUED savar 17 1 10000000016 2027-01-03 savar m501 f772 1
ask e nasrin-demo-token-3 DECIDE teknaf 5 1 SAME 10000000016
# e DUPLICATE teknaf 5 2 10000000016
ask f savar-demo-token-1 CORRECT savar 17 1 2027-01-03 dhaka m501 f772 1
# f ISSUED savar 17 2 10000000016
```

SIGTERM stops it. After the first start, set `DATA_THERE=1`, and it won't start again from the first number if its data goes missing. That doesn't notice an old copy of the data, and **starting from an old copy would issue numbers a second time.**

**The desk trusts its clock,** so keep that right. If it's fast, the desk issues numbers for births that haven't happened, and HISTORY keeps the wrong day for ever. If it's slow, real births get `ERR future_date`.

**An upgrade may need more memory,** since the whole register is kept there. Once that's nearly full, every change gets `ERR try_again`, even a registrar's, so raise `STET_MEMORY` first. With 256M, this build took about 670,000 issued forms, where the one before `already_issued` took about 790,000. Corrections need more. Earlier builds can't open the data once this one has accepted a correction.

The first start on data from before CHANGES gives its forms their marks, which takes about 10 seconds for a million. If that's cut short, the next start goes on with it. It needs room on the disk, and the desk won't start until it has that. Earlier builds can't open the data afterwards.

## The protocol
A datagram is `TAG TOKEN REQUEST`, in at most 1,200 bytes, with spaces between the words. The tag is up to 32 printable ASCII characters of your choice. The reply begins with it, so use a new one for each request. A datagram gets no reply if it's too long, isn't UTF-8, or has no tag and token.

| Request | From | What it does |
|-|-|-|
| `REGISTER office form DETAILS` | that office | Files a form |
| `CORRECT office form revision DETAILS` | that office | Replaces its details |
| `DECIDE office form revision NEW` | a registrar | Gives it a number of its own |
| `DECIDE office form revision SAME number [revision]` | a registrar | Merges it with the birth that has this number |
| `DECIDE office form revision REJECT` | a registrar | Turns it down |
| `SHOW office form` | that office, or a registrar | Gives its standing and details |
| `FIND number` | the form's office, or a registrar | Gives the form that was issued this number, as SHOW does |
| `CHANGES office [AFTER mark]` | that office, or a registrar | Lists its forms that have changed since that mark |
| `HISTORY office form [AFTER revision]` | that office, or a registrar | Lists what was done to the form, oldest first |
| `QUEUE [AFTER office form]` | a registrar | Lists the held forms |
| `MATCHES office form [AFTER office form]` | a registrar | Lists the forms that it resembles, even rejected ones, and those that are merged with it |

DETAILS is `yyyy-mm-dd place mother father order`. An office or a place is a code of up to 32 letters, digits and hyphens. A parent is up to 32 letters and digits, or `-` if unknown. Their case doesn't matter, but write names in lower case in OFFICES and REGISTRARS. `form` is a whole number, and `order` is the child's position in its delivery, from 1 to 99. `revision` is the one in the form's latest reply. The one after SAME's number is that of the form which was issued the number, as MATCHES or SHOW gave it, and is 1 if it's left out.

A reply gives the form's standing **as it is now**, so sending a held form again shows how its review ended. If replies cross, believe the higher revision.

    ISSUED office form revision number
    HELD office form revision
    DUPLICATE office form revision number
    REJECTED office form revision

A list is `LIST count END` or `LIST count MORE`, and then up to five lines. In QUEUE and MATCHES, each is a form as SHOW gives it. A number is ten digits and a Damm check digit.

**Send a request again if you get no reply or `ERR try_again`.** Any other `ERR` means that it changed nothing.

| `ERR` | Why |
|-|-|
| `denied` | The token is unknown, or its owner may not do that |
| `bad_request`, `bad_date`, `bad_number`, … | That part is malformed, or the check digit is wrong |
| `future_date` | The birth is later than today in Bangladesh |
| `old_date` | The birth is earlier than 1900-01-01 |
| `form_in_use` | That form was filed with other details |
| `no_such_form` | It was never filed |
| `no_such_mark` | The mark is above the office's count, so the office is out of step with the desk |
| `stale` | The form, or the one that it's to be merged with, isn't at that revision, so look at it again |
| `no_such_number` | In DECIDE, no other form is ISSUED with that number. In FIND, it has never been issued |
| `other_order` | The two forms have different birth orders |
| `has_duplicates` | Other forms are merged with this one, so it can't be rejected, merged or given another birth order until a registrar decides those again. MATCHES lists them |
| `full` | The office's forms have 200,000 revisions in all, or the numbers have run out |
| `unrelated` | In SAME, the two forms have no parent in common, in either position, and differ in date or place. `-` is no parent. Check that the number is from the right line |
| `already_issued` | In NEW, another form is ISSUED with the same date, the same birth order and the same known mother. MATCHES lists it. **Reports that differ in any of those, or name no mother, are still left to the registrar** |
| `form_rejected` | A form that stands rejected can't be corrected. Its office can file a new form, or a registrar can decide the old one again |
| `no_change` | The correction's details mean the same as the form's, whatever its standing |

A form is held if it has the birth order of another, even a rejected one, and either
- they have a parent in common, and their dates are at most 180 days apart, or
- they have the same date and place, and there's no mother or father on both to tell them apart.

When an issued form is corrected, that rule leaves out the forms that are merged with it, and the rejected ones that it resembled just before. So rejecting a stray second report doesn't hold up the true form's corrections, even one that brings it closer to the rejected form. HISTORY shows such a correction.

A correction also holds an issued form unless, by the same rule, the new details resemble those that it had when it was last decided NEW, or else when it was filed. **Registrars: MATCHES may be empty for such a form, and HISTORY shows why it's held.** Compare its latest details with those earlier ones before you decide it NEW, since that grants its number to the birth that it now describes. For a form that was on file before this rule, the earlier details are those that it had on upgrading, until its next NEW.

**Only a rejected form's latest details count.** Its office can't change them, but what it said before an earlier correction holds up nothing.

### Checking a certificate
FIND gives the form that was issued the number as its own, as it stands now. If the line says HELD, REJECTED or DUPLICATE, the certificate is in doubt or out of date, and a DUPLICATE line has the number that replaced it. Merging other forms with that form doesn't change the reply. FIND changes nothing and uses no quota.

**An office can find only its own forms.** If the number was issued to another office's form, it gets `ERR denied`, even if one of its own is merged with that form, and a registrar has to check the certificate.

```bash
ask j savar-demo-token-1 FIND 10000000016
# j ISSUED savar 17 2 10000000016 2027-01-03 dhaka m501 f772 1
ask k teknaf-demo-token-2 FIND 10000000016
# k ERR denied
ask l nasrin-demo-token-3 FIND 10000000034
# l ERR no_such_number
```

### Catching up after a link was down
Each office has its own count of the accepted changes to its forms, from 1: filings, corrections and decisions alike, but not retransmissions or refusals. A form's *mark* is that count at its latest change. CHANGES lists the office's forms whose marks are above the given one, or above 0, lowest first. Each line is the mark, and then the form as SHOW gives it. So a form is listed once, and moves to the end whenever it changes.

1. Ask for `CHANGES office AFTER mark`, with the last mark that you received, or 0 the first time. If no reply comes, ask again.
2. Save each line over what you had for that form, and then save the last line's mark.
3. If the list said MORE, ask again. Once it says END, you have every one of your forms as it then stands.

Say that Teknaf's link went down after it had received mark 1, for its held form above:

```bash
ask g teknaf-demo-token-2 CHANGES teknaf AFTER 1
# g LIST 1 END
# 2 DUPLICATE teknaf 5 2 10000000016 2027-01-04 dhaka m501 - 1
ask h teknaf-demo-token-2 CHANGES teknaf AFTER 2
# h LIST 0 END
```

### A form's past
HISTORY has a line for each revision above the given one, or for all of them:

    revision day sender action standing number [DETAILS]

`day` is the day in Bangladesh when the change was first accepted, and `sender` is the office's or the registrar's name. `action` is REGISTER, CORRECT, NEW, SAME or REJECT, and only the first two have DETAILS. `standing` and `number` are what the change left the form with, and the number is `-` for HELD and REJECTED.

```bash
ask i teknaf-demo-token-2 HISTORY teknaf 5
# i LIST 2 END
# 1 2027-01-07 teknaf REGISTER HELD - 2027-01-04 dhaka m501 - 1
# 2 2027-01-07 nasrin SAME DUPLICATE 10000000016
```

A revision from before there was HISTORY has `-` for its day, and if it's a REGISTER or a CORRECT, for its standing and number too.

## What's proved, and what's only tested
The proofs trust the store to keep what it's given. They're about a register that began empty under this build, so data from earlier builds is only tested. They say nothing of a request that panics or runs out of time or memory.

**For SHOW, FIND and the lists, the proofs cover only which forms are picked.** Writing each line, with the right standing, number, mark and details, is only tested.

### Proved: the register
These are in src/state.stet.

Requests:
- An accepted request is never forgotten. Sending it again succeeds and changes nothing.
- A refused request changes nothing. The refusal isn't remembered, so a late copy may be accepted once the reason has gone.
- A change is accepted unless one of the errors from `future_date` to `no_change` applies, and then it's refused for that reason.
- No request gives a form a date before 1900 or after today, or changes any form but the one that it names.

Filing and correcting:
- A new form or a correction is saved as it was sent.
- A new form is held if it resembles another by the rule above, and otherwise gets the next number. The search misses no form that fits the rule.
- A corrected form that wasn't issued is held. One that was issued stays so, with the same number, except in three cases, where it's held:
  - It no longer resembles the details that it had when it was last decided NEW, or else when it was filed.
  - It now resembles another form. Those that are merged with it don't count, nor do rejected ones that it resembled just before.
  - Others are merged with it, and the correction changes its date or a parent, or its place if it names no parent.
- An office can't change anything about a form without changing its details, and can't change a rejected form at all.
- No office can get a number for a form that resembles a rejected one. But a form that already had its number and already resembled the rejected one keeps it, and only a rejected form's latest details count.

Decisions:
- Only a DECIDE merges a form or takes it out of review.
- A decision gives the form the standing and the number that the registrar asked for, and leaves its details alone.
- A merge is made only if both forms are at the revisions that the registrar gave.
- A merge is made only if the two forms have a parent in common, or the same date and place. They may still be two children's, such as siblings', and that's left to the registrar.

Numbers:
- Forms with different birth orders, such as twins', never resemble each other or share a number.
- Two forms share a number only if a registrar merged one of them.
- While forms share a number, no office can change the date, parents or birth order of one without putting it under review.
- However many corrections its office sends, an issued form resembles the birth that its number was last granted for. Two children can resemble each other, so a number that was granted with no parent named, say, can still pass to any child of that date, place and order.
- No request makes a form ISSUED while another ISSUED form has the same known mother, date and birth order.
- A number never moves to another form, and a form never gets a second number of its own. The store also checks this on every change, and that no request is forgotten.

Marks and history:
- Each accepted change adds one to its own office's count, and that becomes the form's mark. Nothing else changes a count, and no two of an office's forms have one mark.
- For CHANGES, the register picks that office's forms above the given mark, as they stand, lowest first. It skips none, and stops early only when it has enough for a page.
- Each revision has exactly one entry of history, with its action, its day and the standing that it left. No entry ever changes. For HISTORY, the register picks them in order, and skips none.

### Proved: from a datagram to its reply
These are in src/protocol.stet, src/desk.stet, src/main.stet and src/number.stet.
- Once it's received, a request is read as it's written, and one that's well formed is never taken for malformed.
- A REGISTER, CORRECT or DECIDE passes just that change to the register. If it's accepted, the reply has the standing, revision and number that were saved. A HELD or REJECTED reply has no number.
- If the first page of MATCHES says END, it has a line for every form that resembles the one that it names, whatever their standing.
- If a page of CHANGES says END, it has a line for every one of the office's forms above the mark. A sender who may ask is refused just when the mark is above the office's count.
- FIND changes nothing. For a registrar or the form's own office, it picks the form that was issued the number, whatever its standing. It says `no_such_number` just when no form ever was.
- A reply has its request's tag, and is sent only to that request's sender.
- Every number that's issued has the right check digit, and reads back as the same number. If one digit is changed, or two different neighbors are swapped, it's no longer valid.

### Proved: who may do what
These hold once the token's owner has been found.
- A well-formed request that its sender may not make gets `ERR denied`. The register isn't even read, except that FIND has to look up whose form it is.
- An office changes only its own forms, and a decision is saved in the name of the registrar who sent it.
- An office's SHOW, CHANGES and HISTORY are answered from its own forms and their history alone.
- If an office FINDs a number that isn't its own, it learns only whether that number has been issued.
- One REGISTER or CORRECT tells an office at most three things about other forms (src/privacy.stet): whether any is a reason to hold this one, whether any is merged with it, and, if it gets a new number, how many were issued before. A form that a registrar has merged also shows the number that it was given.

**Several requests can add up to more.** With a few made-up forms, an office can find out the day on which a parent's child was born (NOTES.md). The proofs also leave out what it could learn from how long a reply takes, or from `ERR try_again`.

### Only tested
- **Tokens:** finding a token's owner, and refusing to start with bad ones.
- **Datagrams:** receiving them, the limit of 1,200 bytes, that a reply is sent at all, and that it fits.
- **Errors:** which part a `bad_` error names, and that a refusal gets from the register to its reply unchanged.
- **Today:** which day it is in Bangladesh.
- **Pages:** that a page has the first five lines that the register picked, and says MORE only if there's a sixth. So it's only tested that an office which follows the marks catches up, as it does through crashes and changes between pages.
- **QUEUE and MATCHES:** that a registrar may ask for them, and all that QUEUE lists. For MATCHES, lists that are longer than a page, merged forms that no longer resemble their original, the order, and that it lists no other form.
- **Speed:** that FIND and every page are quick among many forms or revisions. So is refusing a NEW among many held copies, and correcting a date or a place, even if thousands of copies of the form were rejected. A correction that changes a parent may visit each of those, and any correction visits each form that's merged with its own. Other requests wait meanwhile.
- **Faults:** that replies stay true, and a number leads to the same form, through restarts, crashes, power cuts, a bad disk and requests that arrive together. These are simulated, and test/run.py kills the built server amid lost and repeated datagrams.
- **Older data:** that its forms keep their standings, its requests are still answered, its rejections count and FIND finds its numbers (test/oldest_data.py). That a correction is compared with the details that its form had on upgrading. Also which marks and history its forms get, even if that first start crashes. It's proved only that giving the marks changes nothing else.
- **Lost data:** that `DATA_THERE=1` stops a desk whose data is missing. test/lost_data.py also removes or empties each of its files in turn. Nothing notices an old copy of the data, or a journal that loses its end between a crash and the next start. Either one makes the desk issue numbers a second time.
- **The whole server,** against a slow model. Random requests from offices, registrars and a stranger are sent as datagrams, across a power cut, and every reply has to be the model's. Another test has an office pry at registers that differ only in what it may not learn.
