#!/usr/bin/env python3
"""Times the lists and the suggestions at the site's full load, and checks the server's memory.

It takes about eight minutes and 1 GB of disk, so the gate doesn't run it. After `stet build`:

    PROGRAM=tmp/main PORT=8099 slow/full_load.py
"""
import pathlib, sys, tempfile, threading, time

sys.path.insert(0, str(pathlib.Path(__file__).parent.parent / "test"))  # for test/support
from support.full_site import load_site
from support.service import check_peak_memory, follows, post, put_term, rising_counts_for, rising_terms, server, step


def burst(phrase, sessions=300):
    post([{"session": f"fan{i}", "phrase": phrase} for i in range(sessions)])


def follow(change, term, word, lists_limit):
    """Waits until `term` is public, and then until `word` is suggested as counting for it."""
    follows(change, lambda it: term in rising_terms(it), lambda it: rising_counts_for(it).get(word) == [term],
            lists_limit, limit=60)


def main():
    stop = threading.Event()

    def keep_posting():
        while not stop.wait(0.5):
            burst(f"{time.time()}", sessions=1)

    def keep_editing():
        while not stop.wait(5):
            put_term(f"{time.time()}")

    with tempfile.TemporaryDirectory() as data, server(DATA=data) as process:
        with step("loading"):
            load_site([f"post{n}" for n in range(6)])

        threading.Thread(target=keep_posting, daemon=True).start()
        for n in range(3):
            time.sleep(30)  # The publisher rests after a recount.
            burst(f"post{n}の edit{n}の")
            follow("a post", f"post{n}", f"post{n}の", lists_limit=4)
            put_term(f"edit{n}")
            follow("an edit", f"edit{n}", f"edit{n}の", lists_limit=25)

        # The publisher is now as busy as it can be, and interrupts each recount of the suggestions.
        threading.Thread(target=keep_editing, daemon=True).start()
        for n in range(3, 6):
            burst(f"post{n}の")
            follow("a post among edits", f"post{n}", f"post{n}の", lists_limit=60)

        stop.set()
        check_peak_memory(process, 512)


if __name__ == "__main__":
    main()
