#!/usr/bin/env python3
"""Floods the built server with a script's searches, and checks that it still follows other posts.

There's no other traffic to speak of, so the server only gets the memory that the site's full load leaves over.
"""
import datetime, tempfile, time

from busy_site import NOW, call, post, put_term, server, step

MEMORY = "192M"


def searches(phrase, group, count, days_ago=0):
    at = (NOW - datetime.timedelta(days=days_ago)).isoformat()
    return [{"session": f"{group}{i}", "phrase": phrase, "at": at} for i in range(count)]


def wait_until(test, what, limit=60):
    deadline = time.monotonic() + limit
    while not test():
        assert time.monotonic() < deadline, f"{what} took over {limit} s"
        time.sleep(0.1)


def rising_terms():
    return {item["term"]: item["sessions"] for item in call("GET", "/trends")["rising"]}


def repeated_term(session_of):
    return [{"session": session_of(i), "phrase": f"{'卵' * 194}{i:06}"} for i in range(80_000)]


def survives(name, flood):
    """The lists follow a post that comes after the flood, and another after a restart."""
    with step(name), tempfile.TemporaryDirectory() as data:
        with server(DATA=data, STET_MEMORY=MEMORY):
            for term in ["卵", "麻辣湯"]:
                put_term(term)
            post(searches("簡単", "regular", 20_000) + searches("簡単", "regular", 20_000, days_ago=14))
            post(flood)
            follows_posts(1500)
        with server(DATA=data, STET_MEMORY=MEMORY):
            follows_posts(1600)


def follows_posts(sessions):
    post(searches("麻辣湯", "fan", sessions))
    wait_until(lambda: rising_terms().get("麻辣湯") == sessions, "listing 麻辣湯")


def main():
    survives("one session repeats a term", repeated_term(lambda _: "script"))
    survives("many sessions repeat a term", repeated_term(lambda i: f"script{i}"))


if __name__ == "__main__":
    main()
