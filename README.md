# Birth Registration Number Desk

The desk is a UDP server that issues birth registration numbers to rural offices in Bangladesh. Their links are unreliable, so an office sends a form until it gets a reply. A retransmission gets the same number, and a twin gets a new one. A second report of a birth is *held*, which means that it waits for a registrar to decide it.

It's a pilot for invented records. Datagrams and their tokens aren't encrypted, so keep it on a private network.

## Trying it
Build the desk, and start it with a token for each office and registrar:

```bash
stet build
OFFICES=savar:savar-demo-token-1,teknaf:teknaf-demo-token-2 REGISTRARS=nasrin:nasrin-demo-token-3 \
  tmp/main --listen 127.0.0.1:7400 --data data
```

Then send it requests from another bash shell. Each begins with a tag, which its reply repeats, and the replies are shown as comments. The examples on this page follow on from each other.

```bash
exec 3<> /dev/udp/127.0.0.1/7400
ask() { echo "$*" >&3; timeout 2 dd bs=1200 count=1 status=none <&3; }
```

The Savar office files form 17, sends it again, and files the child's twin as form 18.

```bash
ask a savar-demo-token-1 REGISTER savar 17 2027-01-03 savar m501 f772 1
# a ISSUED savar 17 1 10000000016
ask a savar-demo-token-1 REGISTER savar 17 2027-01-03 savar m501 f772 1
# a ISSUED savar 17 1 10000000016
ask b savar-demo-token-1 REGISTER savar 18 2027-01-03 savar m501 f772 2
# b ISSUED savar 18 1 10000000027
```

Teknaf reports the first child too. Nasrin, a registrar, sees why it's held, and merges the two.

```bash
ask c teknaf-demo-token-2 REGISTER teknaf 5 2027-01-04 dhaka m501 - 1
# c HELD teknaf 5 1
ask d nasrin-demo-token-3 MATCHES teknaf 5
# d LIST 1 END
# ISSUED savar 17 1 10000000016 2027-01-03 savar m501 f772 1
ask e nasrin-demo-token-3 DECIDE teknaf 5 1 SAME 10000000016
# e DUPLICATE teknaf 5 2 10000000016
```

Savar corrects the place of birth, and the form keeps its number.

```bash
ask f savar-demo-token-1 CORRECT savar 17 1 2027-01-03 dhaka m501 f772 1
# f ISSUED savar 17 2 10000000016
```

SIGTERM stops the desk. Read [Looking after a desk](#looking-after-a-desk) before anyone relies on its numbers.

## When a form is held
Two forms *resemble* each other if they have the same birth order, and either
- they have a parent in common, and their dates are at most 180 days apart, or
- they have the same date and place, and there's no mother or father on both to tell them apart.

A new form is held if it resembles any other, even a rejected one or one from its own office. Otherwise it gets the next number. **Only the other form's latest details count,** so what it said before a correction holds up nothing.

A held or merged form is always held after a correction. An issued form is held in three cases:
1. It no longer resembles the birth that its number was granted for. That's the details that it had when a registrar last decided it NEW, or else when it was filed. So a new birth order always holds it, and so does a new date or place if those details named no parent.
2. It now resembles another form. Those that are merged with it don't count, nor do rejected ones that it resembled just before. So rejecting a stray report doesn't hold up the true form's corrections, even one that brings it closer to the rejected form.
3. Others are merged with it, and the correction changes its date or a parent, or its place if it names no parent.

**Registrars: MATCHES may be empty for a corrected form, and HISTORY then shows why it's held.** Compare its latest details with the earlier ones before you decide it NEW, since that grants its number to the birth that it now describes.

## The protocol
A datagram is `TAG TOKEN REQUEST`, in at most 1,200 bytes, with spaces between the words. The tag is up to 32 printable ASCII characters of your choice. The reply begins with it, so use a new one for each request. A datagram gets no reply if it's too long, isn't UTF-8, or has no tag and token.

| Request | From | What it does |
|-|-|-|
| `REGISTER office form DETAILS` | that office | Files a form |
| `CORRECT office form revision DETAILS` | that office | Replaces its details |
| `DECIDE office form revision NEW` | a registrar | Gives it a number of its own |
| `DECIDE office form revision SAME number [revision]` | a registrar | Merges it with the birth that has this number |
| `DECIDE office form revision REJECT` | a registrar | Turns it down |
| `SHOW office form` | that office, or a registrar | Gives its standing and details |
| `FIND number` | the form's office, or a registrar | Gives the form that was issued this number, as SHOW does |
| `CHANGES office [AFTER mark]` | that office, or a registrar | Lists its forms that have changed since that mark |
| `HISTORY office form [AFTER revision]` | that office, or a registrar | Lists what was done to the form, oldest first |
| `QUEUE [AFTER office form]` | a registrar | Lists the held forms |
| `MATCHES office form [AFTER office form]` | a registrar | Lists the forms that it resembles, even rejected ones, and those that are merged with it |

- DETAILS is `yyyy-mm-dd place mother father order`, where `order` is the child's position in its delivery, from 1 to 99.
- An office or a place is a code of up to 32 letters, digits and hyphens. A parent is up to 32 letters and digits, or `-` if unknown. Their case doesn't matter.
- `form` is a whole number that the office chooses, and `number` is ten digits and a Damm check digit.
- `revision` is the one in the form's latest reply. The one after SAME's number is that of the form which was issued the number, as MATCHES or SHOW gave it, and is 1 if it's left out.

### Replies
A reply gives the form's standing **as it is now**, so sending a held form again shows how its review ended. If replies cross, believe the higher revision.

    ISSUED office form revision number
    HELD office form revision
    DUPLICATE office form revision number
    REJECTED office form revision

A list is `LIST count END` or `LIST count MORE`, and then up to five lines. In QUEUE and MATCHES, each is a form as SHOW gives it, and the next page is the one AFTER the last line's office and form.

### Errors
**Send a request again if you get no reply or `ERR try_again`.** Any other `ERR` means that it changed nothing. A refusal isn't remembered, so a late copy of the request is accepted if the reason has gone by then.

| `ERR` | Why |
|-|-|
| `denied` | The token is unknown, or its owner may not do that |
| `bad_request`, `bad_date`, `bad_number`, … | That part is malformed, or the check digit is wrong |
| `future_date` | The birth is later than today in Bangladesh |
| `old_date` | The birth is earlier than 1900-01-01 |
| `form_in_use` | That form was filed with other details |
| `no_such_form` | It was never filed |
| `no_such_mark` | The mark is above the office's count, so the office is out of step with the desk |
| `stale` | The form, or the one that it's to be merged with, isn't at that revision, so look at it again |
| `no_such_number` | In DECIDE, no other form is ISSUED with that number. In FIND, it has never been issued |
| `other_order` | The two forms have different birth orders |
| `has_duplicates` | Other forms are merged with this one, so it can't be rejected, merged or given another birth order until a registrar decides those again. MATCHES lists them |
| `full` | The office's forms have 200,000 revisions in all, or the numbers have run out |
| `unrelated` | In SAME, the two forms have no parent in common, in either position, and differ in date or place. `-` is no parent. Check that the number is from the right line |
| `already_issued` | In NEW, another form is ISSUED with the same date, the same birth order and the same known mother. MATCHES lists it. **Reports that differ in any of those, or name no mother, are still left to the registrar** |
| `form_rejected` | A form that stands rejected can't be corrected. Its office can file a new form, or a registrar can decide the old one again |
| `no_change` | The correction's details mean the same as the form's, whatever its standing |

### Checking a certificate
FIND gives the form that was issued the number as its own, as it stands now. If the line says HELD, REJECTED or DUPLICATE, the certificate is in doubt or out of date, and a DUPLICATE line has the number that replaced it. Merging other forms with that form doesn't change the reply. FIND changes nothing and uses no quota.

**An office can find only its own forms.** If the number was issued to another office's form, it gets `ERR denied`, even if one of its own is merged with that form, and a registrar has to check the certificate.

```bash
ask g savar-demo-token-1 FIND 10000000016
# g ISSUED savar 17 2 10000000016 2027-01-03 dhaka m501 f772 1
ask h teknaf-demo-token-2 FIND 10000000016
# h ERR denied
ask i nasrin-demo-token-3 FIND 10000000034
# i ERR no_such_number
```

### Catching up after a link was down
Each office has its own count of the accepted changes to its forms, from 1: filings, corrections and decisions alike, but not retransmissions or refusals. A form's *mark* is that count at its latest change. CHANGES lists the office's forms whose marks are above the given one, or above 0, lowest first. Each line is the mark, and then the form as SHOW gives it. So a form is listed once, and moves to the end whenever it changes.

1. Ask for `CHANGES office AFTER mark`, with the last mark that you received, or 0 the first time. If no reply comes, ask again.
2. Save each line over what you had for that form, and then save the last line's mark.
3. If the list said MORE, ask again. Once it says END, you have every one of your forms as it then stands.

Say that Teknaf's link went down after it had received mark 1, for its held form above:

```bash
ask j teknaf-demo-token-2 CHANGES teknaf AFTER 1
# j LIST 1 END
# 2 DUPLICATE teknaf 5 2 10000000016 2027-01-04 dhaka m501 - 1
ask k teknaf-demo-token-2 CHANGES teknaf AFTER 2
# k LIST 0 END
```

### A form's past
HISTORY has a line for each revision above the given one, or for all of them:

    revision day sender action standing number [DETAILS]

`day` is the day in Bangladesh when the change was first accepted, and `sender` is the office's or the registrar's name. `action` is REGISTER, CORRECT, NEW, SAME or REJECT, and only the first two have DETAILS. `standing` and `number` are what the change left the form with, and the number is `-` for HELD and REJECTED.

The days depend on when you run this, so `sed` puts DAY in their place:

```bash
ask l teknaf-demo-token-2 HISTORY teknaf 5 | sed -E 's/^([0-9]+) [0-9-]+/\1 DAY/'
# l LIST 2 END
# 1 DAY teknaf REGISTER HELD - 2027-01-04 dhaka m501 - 1
# 2 DAY nasrin SAME DUPLICATE 10000000016
```

A revision that an older build saved may have `-` for its day. If it's a REGISTER or a CORRECT, it then has `-` for its standing and number too.

## What the desk doesn't catch
- **An everyday slip can give one child two numbers,** and no list shows that to a registrar. A second report is issued if it has the wrong birth order, a date that's over 180 days out (as with a wrong year, or a swapped day and month), or a mistyped reference for its only parent.
- While a miscorrected form is held with another child's details, the first child can be filed again and get a second number.
- If a form was merged despite such a slip and is then corrected, it's held with an empty MATCHES. Deciding it NEW brings back the child's second number.
- Two children can resemble each other. So a number that was granted with no parent named, say, can be corrected to any child of that date, place and order.
- A word such as `unknown` is taken for a parent, so write `-`. Otherwise a second report may be missed, and unrelated children may be held.
- A merged form's office isn't told when the original is held. Its form keeps the number, and stays merged even if the original is then decided NEW for another child.
- **An office can pry.** Given a parent's reference, it can find out the day on which their child was born, by filing a few made-up forms and seeing which are held. Such forms also hold up real ones. Only its quota limits this, though HISTORY shows a registrar what it filed.

## Looking after a desk
**Tokens.** Give each office and registrar a random token of at least 16 bytes, and not one from above. Write their names in lower case. A token that's shorter, or has a space in it, may still let the desk start, but it never works. It gets no reply, or `ERR denied` if 16 bytes or more come before the space.

**Data.** After the first start, set `DATA_THERE=1`, and the desk won't start again from the first number if its data goes missing. It doesn't notice an old copy of the data, or a journal that loses its end between a crash and the next start. **Either one makes it issue numbers a second time.**

**The clock.** The desk trusts its clock, so keep that right. If it's fast, the desk issues numbers for births that haven't happened, and HISTORY keeps the wrong day for ever. If it's slow, real births get `ERR future_date`.

**Memory.** The whole register is kept in memory. Once that's nearly full, every change gets `ERR try_again`, even a registrar's, until you raise `STET_MEMORY`. With 256M, the desk took about 670,000 issued forms, and corrections need more.

**The quota.** An office whose forms have 200,000 revisions can never file or correct one again, since no setting raises that limit.

**Upgrading.**
- Raise `STET_MEMORY` first, since a newer build may need more. An older one fitted about 790,000 forms in 256M, so an upgrade can leave a desk full.
- You may not be able to go back. An older build may refuse the data once this one has started on it, or has accepted a correction.
- If the data's forms have no marks yet, the first start gives them theirs, which takes about 10 seconds for a million. If that's cut short, the next start goes on with it. It needs room on the disk, and the desk won't start until it has that.
- If an older build didn't save which birth a number was granted for, that's taken to be the form's details on upgrading, until its next NEW.

## What's proved, and what's only tested
`stet prove` checks the proofs, which hold for every input, and `stet test --scripts` runs the tests. The proofs trust the store to keep what it's given, and are about a register that began empty under this build. They say nothing of a request that panics or runs out of time or memory.

### Proved
- **Requests.** A well-formed request is read as it's written, and its reply has its tag and goes only to its sender. An accepted change is never forgotten, and sending it again changes nothing. Its reply has the standing, revision and number that were saved.
- **Refusals.** The register accepts a change unless one of the errors from `future_date` to `no_change` applies. It then gives that reason, and changes nothing. No request changes a form that it doesn't name.
- **Holding.** A new form or a correction is saved as it was sent, and is held just as [When a form is held](#when-a-form-is-held) says. So however many corrections its office sends, an issued form resembles the birth that its number was last granted for.
- **Decisions.** Only a decision merges a form, takes it out of review or changes a rejected one, and it does what the registrar asked. A merge is made only at the revisions that the registrar gave. Whether the two forms are one child's is left to the registrar.
- **Numbers.** Forms with different birth orders, such as twins', never share a number, and others do only if a registrar merged one. A number never moves to another form, and a form never gets a second of its own. No request makes a form ISSUED while another ISSUED form has the same known mother, date and birth order.
- **The check digit.** It's right in every number, and catches one wrong digit or a swap of two different neighbors.
- **FIND and MATCHES.** FIND changes nothing, picks the form that was issued the number, and says `no_such_number` just when none was. If the first page of MATCHES says END, it has every form that resembles the one that it names.
- **CHANGES and HISTORY.** Each accepted change gets its office's next mark, and one entry of history that never changes. The register picks both in order and skips none, and a page of CHANGES that says END has every form above the mark.
- **Who may do what.** Once a token's owner has been found, a well-formed request that they may not make gets `ERR denied`. An office changes only its own forms, and a decision is saved in its sender's name.
- **What an office learns.** Its SHOW, CHANGES and HISTORY are answered from its own forms alone, and FIND tells it of another's number only whether that has been issued. One REGISTER or CORRECT tells it at most whether another form is a reason to hold this one, whether any is merged with it, and how many numbers were issued before its new one. A merged form also shows the number that it was given. **Several requests can add up to more,** as when an office pries. The proofs also leave out what it could learn from how long a reply takes, or from `ERR try_again`.

### Only tested
- **Lines and pages.** For SHOW, FIND and the lists, the proofs cover only which forms are picked. Writing each line is only tested, as is filling a page and when it says MORE. So it's only tested that an office which follows the marks catches up.
- **QUEUE and MATCHES.** All of QUEUE's list is only tested, as is a registrar's right to ask for either. So are MATCHES's longer lists, its order, its merged forms, and that it lists no other form.
- **Tokens and datagrams.** Tests cover finding a token's owner, refusing to start with bad tokens, receiving a datagram, the limit of 1,200 bytes, and that a reply is sent and fits.
- **Errors and dates.** Tests cover which part a `bad_` error names, that a refusal reaches its reply unchanged, and which day it is in Bangladesh.
- **Faults.** Replies stay true, and a number leads to the same form, through simulated crashes, power cuts, bad disks and requests that arrive together. A script also kills the built desk amid lost and repeated datagrams.
- **Older and lost data.** Older data keeps its standings, numbers and rejections, its requests are still answered, and its forms get their marks even if that start crashes. With `DATA_THERE=1`, a desk whose data is missing doesn't start.
- **Speed.** FIND, every page, refusing a NEW and correcting a date or a place are quick among many forms. But a correction visits each form that's merged with its own, and one that changes a parent may visit each rejected copy. Other requests wait meanwhile.
- **The whole desk.** Random requests from offices, registrars and a stranger have to get the replies that a slow model gives, across a power cut. Another test has an office pry at registers that differ only in what it may not learn.
