#!/usr/bin/env python3
"""Floods the built server with a script's searches, and checks that it still follows other posts.

There's no other traffic to speak of, so the server only gets the memory that the site's full load leaves over.
Set SEED to draw other floods.
"""
import itertools, os, random, tempfile
from concurrent.futures import ProcessPoolExecutor, ThreadPoolExecutor

from support.flooding import SHORT_TERMS, new_words, repeated_term, repeated_words, shared_words
from support.service import follows_posts, moment, post, put_term, searches, server, step, suggested_words, suggestions

MEMORY = "192M"
rng = random.Random(int(os.environ.get("SEED", 1)))


def drawn_terms(different, session_of):
    """Long phrases on some days of the week, each of which has this many different terms in any order."""
    days = [moment(days_ago) for days_ago in rng.sample(range(7), rng.randint(1, 7))]
    repeats = 194 // different
    phrases = ["".join(rng.sample(rng.sample(SHORT_TERMS, different) * repeats, repeats * different))
               for _ in range(1000)]
    return [{"session": session_of(i), "phrase": f"{rng.choice(phrases)}{i:06}", "at": rng.choice(days)}
            for i in range(80_000)]


def drawn_words(sessions):
    """Each word is typed at least five times, by repeats in a phrase, by other sessions or on other days."""
    days = rng.sample(range(7), rng.randint(1, 3))
    repeats = -(-5 // (sessions * len(days)))
    phrases = [" ".join(new_words(i, 67 // repeats) * repeats) for i in range(4000 * repeats)]
    return [it for phrase in phrases for days_ago in days for it in searches(phrase, "script", sessions, days_ago)]


def survives(name, flood):
    """The lists and the suggestions follow a post that comes after the flood, and another after a restart."""
    with step(name), tempfile.TemporaryDirectory() as data:
        with server(DATA=data, STET_MEMORY=MEMORY), ThreadPoolExecutor(8) as pool:
            list(pool.map(put_term, ["卵", "麻辣湯", *SHORT_TERMS]))
            post(searches("簡単", "regular", 20_000) + searches("簡単", "regular", 20_000, days_ago=14))
            post(flood)
            follows_posts(name, 1500)
            check_no_other_word()
        with server(DATA=data, STET_MEMORY=MEMORY):
            follows_posts("a restart", 1600)
            check_no_other_word()


def check_no_other_word():
    assert list(suggested_words(suggestions())) == ["冰粉", "簡単"]


def reported_floods():
    survives("one session repeats a term", repeated_term(lambda _: "script"))
    survives("many sessions repeat a term", repeated_term(lambda i: f"script{i}"))
    survives("one session repeats new words", repeated_words(lambda _: "script"))
    survives("five sessions share new words", shared_words())


def floods_of_terms():
    for different in [rng.randint(2, 97), 194]:
        survives(f"one session mixes {different} terms", drawn_terms(different, lambda _: "script"))
    different = rng.randint(2, 5)
    survives(f"many sessions repeat {different} terms", drawn_terms(different, lambda i: f"script{i}"))


def floods_of_words():
    for sessions in [1, rng.randint(2, 4), rng.randint(5, 8)]:
        survives(f"{sessions} sessions type words on several days", drawn_words(sessions))
    survives("one session types the most words that it may",
             [{"session": "script", "phrase": " ".join(new_words(i, 67)), "at": moment(days_ago)}
              for i in range(100) for days_ago in range(7)])
    survives("many sessions repeat words of their own", repeated_words(lambda i: f"script{i}", 20_000))


def run_on(port, floods):
    os.environ["PORT"] = str(port)
    floods()


def main():
    with ProcessPoolExecutor(3) as pool:
        ports = itertools.count(int(os.environ["PORT"]))
        list(pool.map(run_on, ports, [reported_floods, floods_of_terms, floods_of_words]))


if __name__ == "__main__":
    main()
