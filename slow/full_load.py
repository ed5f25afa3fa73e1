#!/usr/bin/env python3
"""Times the lists and the suggestions at the site's full load, and checks the server's memory.

It takes about eight minutes and 1 GB of disk, so the gate doesn't run it. After `stet build`:

    PROGRAM=tmp/main PORT=8099 slow/full_load.py
"""
import datetime, itertools, pathlib, random, sys, tempfile, threading, time
from concurrent.futures import ProcessPoolExecutor, ThreadPoolExecutor

sys.path.insert(0, str(pathlib.Path(__file__).parent.parent / "test"))
from busy_site import EDITOR, NOW, call, names, post, put_term, server, step

LETTERS = "アイウエオカキクケコサシスセソハヒフヘホラリルレロ"
rng = random.Random(1)
TERMS = rng.sample(sorted({"".join(rng.choices(LETTERS, k=rng.randint(3, 8))) for _ in range(40_000)}), 20_000)
OTHERS = ["".join(rng.choices("簡単人気作置弁当時短節約夕飯朝食大量消費子供", k=3)) for _ in range(20_000)]
POPULARITY = list(itertools.accumulate(1 / (rank + 10) for rank in range(20_000)))


def post_day(days_ago):
    """Half of the searches have one term, and the rest two or three.

    Each has another word too, and in half of them nobody else types that word.
    """
    own, at = random.Random(days_ago), (NOW - datetime.timedelta(days=days_ago)).isoformat()
    terms, others = (own.choices(words, cum_weights=POPULARITY, k=100_000) for words in [TERMS, OTHERS])
    terms = [" ".join([term, *own.choices(TERMS, cum_weights=POPULARITY, k=own.choice([0, 0, 1, 2]))])
             for term in terms]
    others[::2] = ("".join(own.choices(LETTERS, k=12)) for _ in range(50_000))
    post([{"session": f"{own.randrange(50_000):032x}", "phrase": f"{term} {other}", "at": at}
          for term, other in zip(terms, others)])


def burst(phrase, sessions=300):
    post([{"session": f"fan{i}", "phrase": phrase} for i in range(sessions)])


def follow(change, term, word, public_limit):
    """Waits until `term` is public, and then until `word` is suggested as counting for it."""
    started = time.monotonic()

    def wait_until(test, limit):
        while not test():
            assert time.monotonic() - started < limit, f"{change} took over {limit} s"
            time.sleep(0.1)
        return time.monotonic() - started

    public = wait_until(lambda: term in names(call("GET", "/trends")["rising"]), public_limit)
    suggested = wait_until(lambda: any(
        (item["word"], item["counts_for"]) == (word, [term])
        for item in call("GET", "/suggestions", EDITOR)["rising"]), 60)
    print(f"{change}: lists in {public:.1f} s, suggestions in {suggested:.1f} s", flush=True)


def main():
    stop = threading.Event()

    def keep_posting():
        while not stop.wait(0.5):
            burst(f"{time.time()}", sessions=1)

    def keep_editing():
        while not stop.wait(5):
            put_term(f"{time.time()}")

    with tempfile.TemporaryDirectory() as data, server(DATA=data) as process:
        with step("loading"):
            with ThreadPoolExecutor(8) as pool:
                list(pool.map(put_term, [*TERMS, *(f"post{n}" for n in range(6))]))
            with ProcessPoolExecutor(3) as pool:
                list(pool.map(post_day, [*range(35), *range(351, 415)]))

        threading.Thread(target=keep_posting, daemon=True).start()
        for n in range(3):
            time.sleep(30)  # The publisher rests after a recount.
            burst(f"post{n}の edit{n}の")
            follow("a post", f"post{n}", f"post{n}の", public_limit=4)
            put_term(f"edit{n}")
            follow("an edit", f"edit{n}", f"edit{n}の", public_limit=25)

        # The publisher is now as busy as it can be, and interrupts each recount of the suggestions.
        threading.Thread(target=keep_editing, daemon=True).start()
        for n in range(3, 6):
            burst(f"post{n}の")
            follow("a post among edits", f"post{n}", f"post{n}の", public_limit=60)

        stop.set()
        status = pathlib.Path(f"/proc/{process.pid}/status").read_text()
        peak = int(status.split("VmHWM:")[1].split()[0]) // 1024
        print(f"peak memory: {peak} MB")
        assert peak <= 512


if __name__ == "__main__":
    main()
