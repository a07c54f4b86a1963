# Reviews

The owner has since decided on the gaps below. The desk now holds the correction in 4, and refuses the requests in 2, 11, 12 and 15, and the correction of a rejected form in 13. The rest stay as limits.

## 2027-01-07, at edfb6e1
**No bug found.** These were tried on the built server:
- 100,000 requests of every kind against a separate model written from README.md, with kills and restarts. They had dates 180 and 181 days apart, leap days, 1900 and today, missing and swapped parents, offices whose names begin alike, the longest fields, late copies and later pages. Every reply matched.
- Strangers, 50,000 jumbled requests, Bangla digits, datagrams from 0 to 65,000 bytes, and bad settings.
- Two offices filing the same twins at once, each form twice, through 60 kills and stops. No reply was lost or changed, and no number was repeated.
- 1.4 million forms, with full offices. It restarted in 3 s. The slowest request that was timed took 90 ms, and corrected a form that had 200,000 merged with it.
- Full memory, a journal that can't grow, a second desk through a link, and data that's removed, moved, replaced or cut short, both in use and at rest.
- 40,000 forms from each of three earlier builds, with the first starts killed. Standings, marks and numbers came through.

### For the owner to decide
README.md or NOTES.md allows each of these, but each could hurt someone. All were seen, and the worst come first. Each starts on an empty desk. R stands for `2027-01-03 savar m1 f1 1`, and P for `2020-05-05 x m9 f9 1`.

1. **Data that has gone back in time gives one number to two children.** File 200 forms, kill the desk, and cut the last 20 bytes that were written to its journal. It starts with `DATA_THERE=1`, and gives the next child 10000002006, which the 200th has. An old copy of the folder does the same. After a clean stop, the cut is caught.
2. **An office can get a rejected birth a number in two requests.** After `REGISTER savar 1 R` and `DECIDE savar 1 1 REJECT`, it sends `CORRECT savar 1 2 P`. Then `REGISTER savar 2 R` gets `ISSUED`. QUEUE shows form 1 as P, and nothing points to form 2. Should a rejection count until a registrar lifts it?
3. **It takes one request if it has a vaguer form on file.** `REGISTER savar 1 2027-01-03 savar - - 1` is issued, and `REGISTER savar 2 R` is held and then rejected. `CORRECT savar 1 1 R` gets `ISSUED`, with just the rejected details, and QUEUE is empty.
4. **An office can turn a number into another child's, with no review.** After `REGISTER savar 1 R`, `CORRECT savar 1 1 P` stays `ISSUED`. FIND on the first child's certificate then says `ISSUED`, with P's details, and R can be filed again for a second number. A merge guards against this only while it lasts. If Teknaf's merged report of R has its place corrected, it's held, Savar's correction then goes through, and MATCHES for Teknaf's form is empty. Should a correction of both the date and the parents be held?
5. **Everyday slips give one child two numbers.** After R, a report with the year 2026, with order 2, or with the parents `m01 -` is issued. So is one with the day and month swapped, if that moves it over 180 days, as from 2026-03-10 to 2026-10-03. No list shows these to a registrar.
6. **An office can find out the birth date of another office's child,** given a parent's reference. Knowing the half-year, it took seven made-up forms, each then corrected to something else. Made-up forms also hold up real ones: Teknaf's `2027-01-03 savar - - 1` is issued, and then holds Savar's R.
7. **A refused request can still take effect.** `DECIDE savar 1 1 REJECT` gets `ERR has_duplicates`. Once the merge is undone, a late copy of it rejects the form, though the registrar was last told that it changed nothing.
8. **A merged form's office isn't told that its number is in doubt.** Savar corrects the original to P, which is held. Teknaf's form still says `DUPLICATE` with that number, and Teknaf's FIND gets `ERR denied`. It stays merged if a registrar then decides the original NEW, though MATCHES does list it.
9. **A full office can never correct a form again,** since no setting raises its 200,000. When memory is full, even a registrar's decision gets `ERR try_again`. With `STET_MEMORY=256M`, that came at about 670,000 forms.
10. **A short token, or one with a space in it, lets the desk start** and locks its office out.

## 2027-01-07, at 512b6ac
**No bug found.** This review looked where the one above didn't. These were tried on the built server:
- Errors put into its system calls: syncs and writes that fail once or several times, syncs that always fail or stall for up to 40 s, and failed sends and receives. It stayed up, and no number that it had given was lost or repeated after a kill.
- 800 copies of the data, each with one bit flipped or one block zeroed. Each either had every form or wouldn't start, but for gap 1 above: zeroing the journal's last block after a kill loses forms too.
- 20 handovers with `STET_TAKE_OVER` amid filings, by a stop or a kill, two of them from the build before CHANGES. Every reply and number held, as did the marks of the office that was checked. A second desk with another folder couldn't share the port.
- Restarts with memory full, and upgrades of up to 950,000 forms in 256 MB. The earlier build then refuses the data, as README.md says.
- 2 million retransmissions, refusals and FINDs, which used no disk and hardly any memory. Floods from three senders held up an office for about 4 s at most.
- Two registrars on related forms, twins whose orders are swapped, merges by way of a merged form, the largest form numbers and revisions, IPv6, another time zone, signals, other spellings of the settings, and README.md's examples.

A wrong clock was tried in a simulation.

### For the owner to decide
These add to the ten above, with the same R and P. All were seen, and the worst come first.

11. **Two registrars can give one child two numbers, with no warning to either.** After `REGISTER khulna 1 2027-01-03 savar - - 1`, Savar and Teknaf both file R and are held. Each registrar asks for one form's MATCHES, sees that the other report is only HELD, and decides NEW. Both get `ISSUED`, and QUEUE is empty. SAME is `stale` if the other form has changed since the registrar looked, but NEW isn't. Should it be?
12. **SAME accepts an unrelated child's number.** Savar files P and then R, and Teknaf's R is held. `DECIDE teknaf 1 1 SAME 10000000016`, which is P's number, gets `DUPLICATE`, though the two differ in date, place and both parents. The check digit can't catch a number that's copied from the wrong line. Should a merge of forms that don't resemble each other need confirming?
13. **A rejected form can come back looking clean.** After `REGISTER savar 1 R` and `DECIDE savar 1 1 REJECT`, `CORRECT savar 1 2 R` changes no detail, but puts it in QUEUE with an empty MATCHES. Only HISTORY shows the rejection. So too for a form that was merged despite a wrong year: once its place is corrected, it's held and MATCHES is empty, and NEW brings back the child's second number.
14. **A word for "not known" is taken for a parent.** `2026-01-03 savar m3 - 1` and `2026-01-03 savar unknown - 1` are both issued, where `-` would have held the second. And unrelated children whose fathers are both `unknown` are held if they're born within 180 days. Should such words be refused?
15. **A correction that changes nothing can put a good certificate in doubt.** Savar's R is issued and Teknaf's is held. `CORRECT savar 1 1 R` then gets `HELD`, and so does FIND. Merging Teknaf's form with it gets `ERR no_such_number` until a registrar has decided Savar's NEW.
16. **The desk believes its clock.** Ten years fast, it issued a number for a birth in 2037, and that line of HISTORY says 2037 for ever. A year slow, it gave a real birth `ERR future_date`, which an office isn't told to send again.
17. **An upgrade can leave a desk full.** With `STET_MEMORY=256M`, the build before CHANGES took about 950,000 forms, and this one about 840,000 of the same kind. With 900,000, the upgrade succeeds, a new form gets `ERR try_again`, and there's no going back. Only more memory helps, and README.md warns just of the disk.
