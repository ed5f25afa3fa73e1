#!/usr/bin/env python3
"""Floods the server at the site's full load, and checks that it follows posts within 512 MB.

It takes about twelve minutes and 2 GB of disk, so the gate doesn't run it. After `stet build`:

    PROGRAM=tmp/main PORT=8099 slow/flooded_load.py
"""
import contextlib, itertools, pathlib, random, shutil, sys, tempfile

sys.path.insert(0, str(pathlib.Path(__file__).parent.parent / "test"))  # for test/support
from support.flooding import SHORT_TERMS, new_words, repeated_term, repeated_words, shared_words
from support.full_site import load_site
from support.service import check_peak_memory, follows_posts, post, searches, server, step, suggested_words, suggestions

fans = itertools.count(1500)
rng = random.Random(1)


@contextlib.contextmanager
def started(data):
    with server(DATA=data, STET_MEMORY="512M") as process:
        follows_posts("a restart", next(fans), lists_limit=90, limit=120)  # It waits for the first recounts.
        yield
        check_peak_memory(process, 512)


@contextlib.contextmanager
def copy_of(data):
    with tempfile.TemporaryDirectory() as folder:
        yield shutil.copytree(data, f"{folder}/data")


def reported_floods(loaded):
    with copy_of(loaded) as data:
        with started(data):
            for name, flood in [("one session repeats a term", repeated_term(lambda _: "script")),
                                ("many sessions repeat a term", repeated_term(lambda i: f"visitor{i}")),
                                ("one session repeats new words", repeated_words(lambda _: "script")),
                                ("five sessions share new words", shared_words())]:
                post(flood)
                follows_posts(name, next(fans), lists_limit=20)
                assert not set(new_words(0, 40_000 * 13)) & set(suggested_words(suggestions()))
        with started(data):
            pass


def changing_sessions(loaded):
    """The most of each kind that README.md says the server can take."""
    for name, flood in [
        ("10,000 searches of 200 terms",
         [{"session": f"{i:0128}", "phrase": "".join(rng.sample(SHORT_TERMS, 200))} for i in range(10_000)]),
        ("30,000 searches of 67 new words",
         [{"session": f"{i:0128}", "phrase": " ".join(new_words(i, 67))} for i in range(30_000)]),
        ("2,000 searches of 67 words that five share",
         [it for i in range(400) for it in searches(" ".join(new_words(i, 67)), f"{i:0127}", 5)]),
    ]:
        with copy_of(loaded) as data, started(data):
            post(flood)
            follows_posts(name, next(fans), lists_limit=45, limit=90)


def main():
    with tempfile.TemporaryDirectory() as loaded:
        with server(DATA=loaded), step("loading"):
            load_site([*SHORT_TERMS, "卵", "麻辣湯"])

        reported_floods(loaded)
        changing_sessions(loaded)


if __name__ == "__main__":
    main()
