#!/usr/bin/env python3
"""Sends the built server many of the largest forms at once, and checks that they take turns."""
import tempfile
from concurrent.futures import ThreadPoolExecutor, as_completed

from client import check, finished_sheet, join, largest_form, running_server, single_check, upload


def check_in_crowd(school_count):
    """Schools send twelve forms at once, and a luthier checks strings until they're all accepted.

    Each wait is counted in the forms that went ahead, since its time depends on the machine.
    """
    with tempfile.TemporaryDirectory(dir=".") as data, ThreadPoolExecutor(12) as pool:
        with running_server(DATA=data):
            schools, luthier = [join(f"school{i}") for i in range(school_count)], join("luthier")
            sent = [pool.submit(upload, schools[i % school_count], largest_form) for i in range(12)]
            next(as_completed(sent))

            def accepted():
                return sum(each.done() and not each.exception() for each in sent)

            checks = 0
            while not all(each.done() for each in sent):
                before = accepted()
                upload(luthier, single_check)
                to_upload = accepted() - before
                checks += 1
                check(finished_sheet(luthier), checks, "A2", 111)
                to_read = accepted() - before

                # A form can be saved after each analysis, and the queue gives a turn to the oldest
                # job between each two accounts' turns.
                assert to_upload <= 3 and to_read <= 3 + 2 * school_count, (
                    f"the upload waited for {to_upload} forms, and its reading for {to_read}")

            assert accepted() == 12, [each.exception() for each in sent]


check_in_crowd(1)
check_in_crowd(3)
