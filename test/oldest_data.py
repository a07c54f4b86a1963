#!/usr/bin/env python3
"""Opens data that was saved by the build of commit f0fcc5b, which had accepted the requests below."""
import tarfile
from pathlib import Path

from harness import Desk, expect

SAMPLE = Path(__file__).parent / "older_data/1_before_rejections_counted.tar.xz"
RINA = "2027-01-03 savar m1 f1 1"
KARIM = "2026-11-20 teknaf m2 f2 1"

# Each request, with the standing that its form had when the data was saved.
ACCEPTED = [
    ("savar", "REGISTER savar 1 0027-01-03 savar m5 f5 1", "ISSUED savar 1 1 10000000016"),
    ("savar", f"REGISTER savar 2 {RINA}", "REJECTED savar 2 2"),
    ("nasrin", "DECIDE savar 2 1 REJECT", "REJECTED savar 2 2"),
    ("teknaf", f"REGISTER teknaf 1 {KARIM}", "REJECTED teknaf 1 2"),
    ("nasrin", "DECIDE teknaf 1 1 REJECT", "REJECTED teknaf 1 2"),
    ("teknaf", f"REGISTER teknaf 2 {KARIM}", "ISSUED teknaf 2 1 10000000042"),
    ("teknaf", "REGISTER teknaf 3 2026-05-01 teknaf m3 f3 1", "ISSUED teknaf 3 2 10000000050"),
    ("teknaf", "CORRECT teknaf 3 1 1026-05-01 teknaf m3 f3 1", "ISSUED teknaf 3 2 10000000050"),
]

with tarfile.open(SAMPLE) as archive:
    archive.extractall()

with Desk("data", data_there=True):
    # Neither opening the data nor sending a request again changes a form's standing.
    for caller, request, standing in ACCEPTED:
        expect(caller, request, standing)
    expect("nasrin", "QUEUE", "LIST 0 END")

    # Its forms have marks, and its revisions have as much history as was saved.
    expect(
        "teknaf",
        "CHANGES teknaf AFTER 2",
        f"LIST 2 END\n3 ISSUED teknaf 2 1 10000000042 {KARIM}"
        "\n5 ISSUED teknaf 3 2 10000000050 1026-05-01 teknaf m3 f3 1",
    )
    expect(
        "teknaf",
        "HISTORY teknaf 3",
        "LIST 2 END\n1 - teknaf REGISTER - - 2026-05-01 teknaf m3 f3 1"
        "\n2 - teknaf CORRECT - - 1026-05-01 teknaf m3 f3 1",
    )

    # Its numbers lead to their forms, even those that were rejected.
    expect("savar", "FIND 10000000027", f"REJECTED savar 2 2 {RINA}")
    expect("nasrin", "FIND 10000000034", f"REJECTED teknaf 1 2 {KARIM}")
    expect("teknaf", "FIND 10000000042", f"ISSUED teknaf 2 1 10000000042 {KARIM}")
    expect("savar", "FIND 10000000042", "ERR denied")
    expect("nasrin", "FIND 10000000069", "ERR no_such_number")

    # A form with an impossible year can be shown, decided, and corrected to a good date only.
    expect("savar", "SHOW savar 1", "ISSUED savar 1 1 10000000016 0027-01-03 savar m5 f5 1")
    expect("savar", "CORRECT savar 1 1 0027-01-03 dhaka m5 f5 1", "ERR old_date")
    expect("savar", "CORRECT savar 1 1 2027-01-03 savar m5 f5 1", "HELD savar 1 2")
    expect("nasrin", "DECIDE savar 1 2 NEW", "ISSUED savar 1 3 10000000016")
    expect("savar", ACCEPTED[0][1], "ISSUED savar 1 3 10000000016")
    expect("nasrin", "DECIDE teknaf 3 2 REJECT", "REJECTED teknaf 3 3")
    expect("nasrin", "DECIDE teknaf 3 3 NEW", "ISSUED teknaf 3 4 10000000050")

    # Its rejections count.
    expect("savar", f"REGISTER savar 3 {RINA}", "HELD savar 3 1")
    expect("nasrin", "MATCHES teknaf 2", f"LIST 1 END\nREJECTED teknaf 1 2 {KARIM}")
