# Birth Registration Number Desk

A UDP server that issues birth registration numbers over unreliable links. An office sends a form until it gets a reply. A retransmission gets the same number, a twin gets a new one, and a second report of a birth is held for a registrar.

It's a pilot for invented records. Datagrams and their tokens aren't encrypted, so keep it on a private network.

## Running it
Build it with `stet build`, and start it with a token of at least 16 bytes for each office and registrar. Use random ones, and not these. A token that's shorter, or has a space in it, may still let the server start, but it never gets a reply. At most it gets `ERR denied`, if 16 bytes or more come before the space.

```bash
OFFICES=savar:savar-demo-token-1,teknaf:teknaf-demo-token-2 REGISTRARS=nasrin:nasrin-demo-token-3 \
  tmp/main --listen 127.0.0.1:7400 --data data
```

In another bash shell:

```bash
exec 3<> /dev/udp/127.0.0.1/7400
ask() { echo "$*" >&3; timeout 2 dd bs=1200 count=1 status=none <&3; }

ask a savar-demo-token-1 REGISTER savar 17 2027-01-03 savar m501 f772 1
# a ISSUED savar 17 1 10000000016
ask a savar-demo-token-1 REGISTER savar 17 2027-01-03 savar m501 f772 1
# a ISSUED savar 17 1 10000000016
ask b savar-demo-token-1 REGISTER savar 18 2027-01-03 savar m501 f772 2
# b ISSUED savar 18 1 10000000027
ask c teknaf-demo-token-2 REGISTER teknaf 5 2027-01-04 dhaka m501 - 1
# c HELD teknaf 5 1
ask d nasrin-demo-token-3 MATCHES teknaf 5
# d LIST 1 END
# ISSUED savar 17 1 10000000016 2027-01-03 savar m501 f772 1
ask e nasrin-demo-token-3 DECIDE teknaf 5 1 SAME 10000000016
# e DUPLICATE teknaf 5 2 10000000016
ask f savar-demo-token-1 CORRECT savar 17 1 2027-01-03 dhaka m501 f772 1
# f ISSUED savar 17 2 10000000016
```

SIGTERM stops it. After the first start, set `DATA_THERE=1`, and it won't start again from the first number if its data goes missing. That doesn't notice an old copy of the data, and **starting from an old copy would issue numbers a second time.**

The first start on data from before CHANGES gives its forms their marks, which takes about 10 seconds for a million. If that's cut short, the next start goes on with it. It needs room on the disk, and the desk won't start until it has that. Earlier builds can't open the data afterwards.

## The protocol
A datagram is `TAG TOKEN REQUEST`, in at most 1,200 bytes, with spaces between the words. The tag is up to 32 printable ASCII characters of your choice. The reply begins with it, so use a new one for each request. A datagram gets no reply if it's too long, isn't UTF-8, or has no tag and token.

| Request | From | What it does |
|-|-|-|
| `REGISTER office form DETAILS` | that office | Files a form |
| `CORRECT office form revision DETAILS` | that office | Replaces its details |
| `DECIDE office form revision NEW` | a registrar | Gives it a number of its own |
| `DECIDE office form revision SAME number [revision]` | a registrar | Merges it with the birth that has this number |
| `DECIDE office form revision REJECT` | a registrar | Turns it down |
| `SHOW office form` | that office, or a registrar | Gives its standing and details |
| `FIND number` | the form's office, or a registrar | Gives the form that was issued this number, as SHOW does |
| `CHANGES office [AFTER mark]` | that office, or a registrar | Lists its forms that have changed since that mark |
| `HISTORY office form [AFTER revision]` | that office, or a registrar | Lists what was done to the form, oldest first |
| `QUEUE [AFTER office form]` | a registrar | Lists the held forms |
| `MATCHES office form [AFTER office form]` | a registrar | Lists the forms that it resembles, even rejected ones, and those that are merged with it |

DETAILS is `yyyy-mm-dd place mother father order`. An office or a place is a code of up to 32 letters, digits and hyphens. A parent is up to 32 letters and digits, or `-` if unknown. Their case doesn't matter, but write names in lower case in OFFICES and REGISTRARS. `form` is a whole number, and `order` is the child's position in its delivery, from 1 to 99. `revision` is the one in the form's latest reply. The one after SAME's number is that of the form which was issued the number, as MATCHES or SHOW gave it, and is 1 if it's left out.

A reply gives the form's standing **as it is now**, so sending a held form again shows how its review ended. If replies cross, believe the higher revision.

    ISSUED office form revision number
    HELD office form revision
    DUPLICATE office form revision number
    REJECTED office form revision

A list is `LIST count END` or `LIST count MORE`, and then up to five lines. In QUEUE and MATCHES, each is a form as SHOW gives it. A number is ten digits and a Damm check digit.

**Send a request again if you get no reply or `ERR try_again`.** Any other `ERR` means that it changed nothing.

| `ERR` | Why |
|-|-|
| `denied` | The token is unknown, or its owner may not do that |
| `bad_request`, `bad_date`, `bad_number`, … | That part is malformed, or the check digit is wrong |
| `future_date` | The birth is later than today in Bangladesh |
| `old_date` | The birth is earlier than 1900-01-01 |
| `form_in_use` | That form was filed with other details |
| `no_such_form` | It was never filed |
| `no_such_mark` | The mark is above the office's count, so the office is out of step with the desk |
| `stale` | The form, or the one that it's to be merged with, isn't at that revision, so look at it again |
| `no_such_number` | In DECIDE, no other form is ISSUED with that number. In FIND, it has never been issued |
| `other_order` | The two forms have different birth orders |
| `has_duplicates` | Other forms are merged with this one, so it can't be rejected, merged or given another birth order until a registrar decides those again. MATCHES lists them |
| `full` | The office's forms have 200,000 revisions in all, or the numbers have run out |

A form is held if it has the birth order of another, even a rejected one, and either
- they have a parent in common, and their dates are at most 180 days apart, or
- they have the same date and place, and there's no mother or father on both to tell them apart.

When an issued form is corrected, that rule leaves out the forms that are merged with it, and the rejected ones that it resembled just before. So rejecting a stray second report doesn't hold up the true form's corrections, even one that brings it closer to the rejected form. HISTORY shows such a correction.

**Only a rejected form's latest details count.** If its office corrects it to other details, it goes back to a registrar, but what it said before holds up nothing.

### Checking a certificate
FIND gives the form that was issued the number as its own, as it stands now. If the line says HELD, REJECTED or DUPLICATE, the certificate is in doubt or out of date, and a DUPLICATE line has the number that replaced it. Merging other forms with that form doesn't change the reply. FIND changes nothing and uses no quota.

**An office can find only its own forms.** If the number was issued to another office's form, it gets `ERR denied`, even if one of its own is merged with that form, and a registrar has to check the certificate.

```bash
ask j savar-demo-token-1 FIND 10000000016
# j ISSUED savar 17 2 10000000016 2027-01-03 dhaka m501 f772 1
ask k teknaf-demo-token-2 FIND 10000000016
# k ERR denied
ask l nasrin-demo-token-3 FIND 10000000034
# l ERR no_such_number
```

### Catching up after a link was down
Each office has its own count of the accepted changes to its forms, from 1: filings, corrections and decisions alike, but not retransmissions or refusals. A form's *mark* is that count at its latest change. CHANGES lists the office's forms whose marks are above the given one, or above 0, lowest first. Each line is the mark, and then the form as SHOW gives it. So a form is listed once, and moves to the end whenever it changes.

1. Ask for `CHANGES office AFTER mark`, with the last mark that you received, or 0 the first time. If no reply comes, ask again.
2. Save each line over what you had for that form, and then save the last line's mark.
3. If the list said MORE, ask again. Once it says END, you have every one of your forms as it then stands.

Say that Teknaf's link went down after it had received mark 1, for its held form above:

```bash
ask g teknaf-demo-token-2 CHANGES teknaf AFTER 1
# g LIST 1 END
# 2 DUPLICATE teknaf 5 2 10000000016 2027-01-04 dhaka m501 - 1
ask h teknaf-demo-token-2 CHANGES teknaf AFTER 2
# h LIST 0 END
```

### A form's past
HISTORY has a line for each revision above the given one, or for all of them:

    revision day sender action standing number [DETAILS]

`day` is the day in Bangladesh when the change was first accepted, and `sender` is the office's or the registrar's name. `action` is REGISTER, CORRECT, NEW, SAME or REJECT, and only the first two have DETAILS. `standing` and `number` are what the change left the form with, and the number is `-` for HELD and REJECTED.

```bash
ask i teknaf-demo-token-2 HISTORY teknaf 5
# i LIST 2 END
# 1 2027-01-07 teknaf REGISTER HELD - 2027-01-04 dhaka m501 - 1
# 2 2027-01-07 nasrin SAME DUPLICATE 10000000016
```

A revision from before there was HISTORY has `-` for its day, and if it's a REGISTER or a CORRECT, for its standing and number too.

## What's proved, and what's only tested
The proofs take the store's word for how its tables behave and for what it has saved. They're about a register that began empty and that only this program has changed. They say nothing of a request that panics or runs out of time or memory.

**The register** (src/state.stet) is proved to keep these rules:
- An accepted request is never forgotten, and applying it again succeeds and changes nothing. A refused one changes nothing either.
- A request is accepted unless one of the errors from `future_date` to `full` applies, and then it's refused for that reason.
- No request gives a form a date before 1900, or after the day that the register is told it is.
- A new form or a correction is saved as it was sent. It's held if it resembles another form by the rule above, leaving out, for a correction, those that are merged with it and the rejected ones that it resembled just before. The search for such forms misses none.
- Otherwise a new form is issued the next number. A corrected form keeps its number and stays issued, unless it wasn't issued, or others are merged with it and the correction changes its date or a parent, or its place if it names no parent. Then it's held.
- A decision gives the form the standing and the number that the registrar asked for, and leaves its details alone. A merge is made only if both forms are at the revisions that the registrar gave.
- Only a DECIDE merges a form or takes it out of review, and no request changes a form other than the one that it names.
- No request of an office's leaves a form with a number while it resembles a rejected one, unless it had that number and resembled that form just before.
- Twins never resemble each other. Forms with different birth orders never share a number, and two forms share one only if one of them was merged.
- If a form shares its number with another, an office can't change its date, parents or birth order without putting it under review.
- A number never moves to another form, and a form never gets a second number of its own. The store also checks this at run time, on every change, and that no request is forgotten.
- Each accepted change adds one to its own office's count, and that becomes the form's mark. Nothing else changes a count, and no two of an office's forms have one mark.
- The forms that the register lists for CHANGES are that office's, as they stand, above the given mark and in order. It leaves one out only if the page is full and that form's mark is above all of the page's. So an office that follows the marks passes over none.
- Each revision has exactly one entry of history, with its action, the day that the register was told it was, and the standing that it left. No entry ever changes. The register lists them for HISTORY in order, and skips none.

**From a datagram to its reply** (src/protocol.stet, src/desk.stet and src/main.stet), these are proved:
- A request is read as it's written, and one that's well formed is never taken for malformed.
- A REGISTER, CORRECT or DECIDE passes just that change to the register. If it's accepted, the reply has the standing, revision and number of the form that the store saved. A HELD or REJECTED reply has no number.
- If the first page of MATCHES says END, it has a line for every form that resembles the one that it names, whatever their standing.
- A CHANGES that its sender may make is refused just when its mark is above the office's count. If a page says END, it has a line for every one of the office's forms above the mark.
- FIND changes nothing. It gives a registrar, or the form's own office, the form that was issued the number, whatever its standing. It's refused as `no_such_number` just when no form ever was.
- A reply has its request's tag, and is sent only to that request's sender.
- Each number that's written is valid, and reads back as the same number. If one digit of a valid number is changed, or two different neighbors are swapped, it's no longer valid.

**Who may do what** is proved too, once the token's owner has been found:
- A well-formed request that its sender may not make gets `ERR denied`, without a look at the register, except that FIND has to look up whose form it is. An office changes only its own forms, and a decision is saved in the name of the registrar who sent it.
- An office's SHOW is answered from its own form alone. CHANGES is answered from the register's list of that office's forms, and HISTORY from the form that it names and that form's entries.
- If none of an office's forms was issued a number, all that its FIND tells it is whether that many numbers have been issued: `denied` if so, and `no_such_number` if not.
- Filing or correcting a form tells an office at most three things about other forms (src/privacy.stet): whether any resembles this one so as to hold it, whether any is merged with it, and, if it's issued a new number, how many were issued before. It isn't told which forms, whose they are or how many, though a form that a registrar has merged shows the number that it was given. That's for one request, and several can add up to more (NOTES.md). It also leaves out how long a reply takes, and `ERR try_again`.

**These are only tested:**
- Finding a token's owner, and refusing to start with bad tokens.
- What QUEUE lists, and the rest of what MATCHES does: a list that's longer than a page, merged forms that no longer resemble their original, the order, and that it lists no other form. Also that a page is quick however long the list is, that a registrar may ask for them, the wording of a form's details, and which part a `bad_` error names.
- The wording of CHANGES' and HISTORY's lines, that a page has the first five that the register listed and says MORE only if there's a sixth, and that it fits in a datagram. Also that a page is quick among many forms or revisions, and that an office catches up through crashes and changes between pages.
- That FIND is quick among many forms, that a number leads to the same form after a crash or a restart, and that it finds the numbers in older data.
- That correcting a date or a place is quick, even if thousands of copies of the form were rejected. A correction that changes a parent may visit each of them, as any correction visits each form that's merged with its own, and other requests wait meanwhile.
- That a refusal gets from the register to its reply unchanged, that a reply is sent at all, and which day it is in Bangladesh.
- The whole server against a slow model. Random requests from offices, registrars and a stranger are sent as datagrams, across a power cut, and every reply has to be the model's. Another test has an office pry at registers that differ only in what it may not learn.
- That replies stay true through crashes, power cuts, a bad disk and requests that arrive together. These are simulated, and test/run.py kills the built server amid lost and repeated datagrams.
- That data from an earlier build opens with each form's standing as it was, that its requests are still answered, and that its rejections count (test/old_data.py). Also which marks and history its forms get, even if that first start crashes. It's proved only that giving the marks changes nothing else.
- That `DATA_THERE=1` stops a desk whose data is missing. test/lost_data.py also removes or empties each of its files in turn. Nothing notices an old copy of the data that's put in its place, or a journal that loses its end between a crash and the next start.
