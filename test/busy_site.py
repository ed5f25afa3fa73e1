#!/usr/bin/env python3
"""Runs the built server on a made-up site's searches, and on the largest requests that it allows.

The whole reply is checked against a plain version here. Set TERMS and DAILY to try a larger site.
"""
import datetime, itertools, json, math, os, random, unicodedata, urllib.parse
from collections import Counter, defaultdict
from concurrent.futures import ThreadPoolExecutor
from fractions import Fraction

from support.service import (EDITOR, JAPAN, NOW, SITE, call, moment, post, put_term, rising_counts_for, rising_terms,
                             server, step, suggestions, trends, wait_for)

TERMS = int(os.environ.get("TERMS", 300))
DAILY = int(os.environ.get("DAILY", 1000))  # searches a day
rng = random.Random(1)


def lists_with(term):
    return wait_for(trends, lambda it: term in rising_terms(it))


def names(items):
    return [item["term"] for item in items]


def fold(text):
    wide = unicodedata.normalize("NFKC", text)
    return "".join(chr(ord(c) - 0x60) if "ァ" <= c <= "ヶ" else c for c in wide)


def terms_in(phrase, owners):
    rest = fold(phrase)
    while rest:
        size = max((n for n in range(1, len(rest) + 1) if rest[:n] in owners), default=0)
        if size:
            yield owners[rest[:size]]
        rest = rest[max(size, 1):]


def make_day(days_ago, staples):
    """Hot pot peaks in this week of both years, malatang is new, and chocolate has just ended.

    Four staples rise too, by different amounts, so that a list has an order. Four others are
    searched for with malatang, since hardly any pair reaches the minimum by chance.
    """
    in_season = days_ago < 5 or 365 <= days_ago < 370
    planted = {
        "簡単トマト鍋": 60 if in_season else 5,
        "ﾄﾏﾄなべ": 20 if in_season else 2,
        "麻辣湯": 40 if days_ago < 5 else 0,
        "クルンジ\u3000作り置き": 10 if days_ago < 2 else 0,
        "作り置き 鍋の素": 30,
        "チョコ": 5 if days_ago < 7 else 60,
        **{staple: 6 * rank if days_ago < 3 else 1 for rank, staple in enumerate(staples[:4], 1)},
        **{f"麻辣湯と{staple}": rank if days_ago < 5 else 0 for rank, staple in enumerate(staples[4:8], 1)},
    }
    phrases = [p for p, per_thousand in planted.items() for _ in range(DAILY * per_thousand // 1000)]
    while len(phrases) < DAILY:
        phrases.append(rng.choice(["の", "\u3000", ""]).join(rng.choices(staples, k=2)))
    at = moment(days_ago)
    return [{"session": f"{rng.randrange(DAILY // 2):032x}", "phrase": p, "at": at} for p in phrases]


class Plain:
    """The lists as README.md describes them. Days are ordinals, and the term None is any search.

    A word is counted as the term ("word", word). No spelling here has a space.
    """

    def __init__(self, dictionary):
        self.terms = list(dictionary)
        self.owners = {fold(s): name for name, others in dictionary.items() for s in [name, *others]}
        self.counts = defaultdict(Counter)  # by term and day
        self.recent = defaultdict(dict)  # the sessions themselves, for the last week
        self.pairs = defaultdict(lambda: defaultdict(set))  # by term and other term, as (day, session)

    def add_day(self, days_ago, searches):
        sessions = defaultdict(set)
        for search in searches:
            words = [("word", word) for word in fold(search["phrase"]).split() if word not in self.owners]
            terms = set(terms_in(search["phrase"], self.owners))
            for term in [None, *terms, *words]:
                sessions[term].add(search["session"])
            if days_ago < 7:
                for term, other in itertools.permutations(terms, 2):
                    self.pairs[term][other].add((NOW.toordinal() - days_ago, search["session"]))
        for term, seen in sessions.items():
            self.counts[term][NOW.toordinal() - days_ago] = len(seen)
            if days_ago < 7:
                self.recent[term][NOW.toordinal() - days_ago] = seen

    def totals(self, term, last):
        counts = [self.counts[term][last - ago] for ago in range(35)]
        return sum(counts[:7]), sum(counts[7:])

    def compare(self, term, last):
        """Returns the week's share, the earlier share and the square of the standard deviations."""
        (now, before), (all_now, all_before) = self.totals(term, last), self.totals(None, last)
        if 0 in (now + before, all_now, all_before):
            return 0, 0, 0
        tries, chance = now + before, Fraction(all_now, all_now + all_before)
        surprise = (now - tries * chance) ** 2 / (tries * chance * (1 - chance))
        return Fraction(now, all_now), Fraction(before, all_before), surprise

    def has_minimum(self, term, today):
        return len(set().union(*(seen for day, seen in self.recent[term].items() if day > today - 7))) >= 5

    def searched_with(self, term, today):
        found = [{"term": other, "sessions": sum(day > today - 7 for day, _ in seen)}
                 for other, seen in self.pairs[term].items()
                 if len({session for day, session in seen if day > today - 7}) >= 5]
        return sorted(found, key=lambda it: (-it["sessions"], it["term"]))[:3]

    def lists(self, date, terms=None):
        terms = self.terms if terms is None else terms
        today = date.toordinal()
        day = 28 if (date.month, date.day) == (2, 29) else date.day
        year_ago = datetime.date(date.year - 1, date.month, day).toordinal()
        season = range(year_ago - 14, year_ago + 15)
        reply = {
            "from": str(date - datetime.timedelta(days=6)), "through": str(date),
            "has_last_year": "0" * 7 not in "".join(
                "1" if self.counts[None][day] else "0" for day in range(year_ago - 48, year_ago + 15)),
            "rising": [], "seasonal": [], "fading": [],
        }
        compared = {term: self.compare(term, today) for term in terms}
        for term in sorted(terms, key=lambda term: (-math.floor(compared[term][2]), term)):
            share, earlier, surprise = compared[term]
            if surprise < 9 or not self.has_minimum(term, today):
                continue
            if 2 * share >= 3 * earlier:
                matched = any(
                    then_surprise >= 4 and 4 * then >= 5 * before and 2 * (then - before) >= share - earlier
                    for then, before, then_surprise in (self.compare(term, last) for last in season))
                name = "seasonal" if matched else "rising"
            elif 3 * share <= 2 * earlier:
                name = "fading"
            else:
                continue
            expected = math.floor(earlier * self.totals(None, today)[0] + Fraction(1, 2))
            reply[name].append({"term": term, "kind": "dish", "sessions": self.totals(term, today)[0],
                                "expected": expected, "with": self.searched_with(term, today)})
        return reply

    def suggestions(self, through):
        date = datetime.date.fromisoformat(through)
        today = date.toordinal()
        words = [term for term in list(self.recent) if type(term) is tuple and self.has_minimum(term, today)]
        reply = self.lists(date, words)
        del reply["fading"]
        risen = set(names(reply["rising"] + reply["seasonal"]))
        reply["common"] = sorted(
            ({"term": word, "sessions": self.totals(word, today)[0]} for word in words if word not in risen),
            key=lambda item: (-item["sessions"], item["term"]))
        for name in ["rising", "seasonal", "common"]:
            del reply[name][100:]
            for item in reply[name]:
                item.pop("kind", None)
                item.pop("with", None)
                _, item["word"] = item.pop("term")
                item["counts_for"] = list(dict.fromkeys(terms_in(item["word"], self.owners)))
        return reply


def check(lists, plain):
    assert "トマト鍋" in names(lists["seasonal"]) and "チョコ" in names(lists["fading"]), lists
    assert any(len(item["with"]) == 3 for item in lists["rising"]), lists
    through = datetime.date.fromisoformat(lists["through"])
    assert NOW.date() <= through <= datetime.datetime.now(JAPAN).date(), lists  # Midnight may pass.
    wanted = plain.lists(through)
    assert lists == wanted, (lists, wanted)


def kanji(count):  # each takes 12 bytes as JSON
    return "".join(chr(rng.randrange(0x20000, 0x2A000)) for _ in range(count))


def largest_requests():
    spellings = [kanji(64) for _ in range(100)]
    put_term(kanji(64), spellings)
    phrase = spellings[0] * 3 + kanji(8)
    assert len(call("GET", "/split?phrase=" + urllib.parse.quote(phrase), EDITOR)["terms"]) == 3
    post([{"session": f"{i:04}" + "\x01" * 124, "phrase": phrase, "at": NOW.isoformat()} for i in range(1000)])
    for piece in ["\ud83c", "\U0001f372", "\x00"]:  # One string fills the 4 MB.
        huge = piece * (3_999_800 // (len(json.dumps(piece)) - 2))
        good = {"session": "x", "phrase": "簡単"}
        for field, reason in [("session", "bad_session"), ("phrase", "phrase_too_long")]:
            reply = call("POST", "/searches", SITE, {"searches": [good, good | {field: huge}, good]})
            assert reply == {"accepted": 2, "rejected": [{"index": 1, "reason": reason}]}, reply
    assert len(call("GET", "/terms?limit=1000", EDITOR)["terms"]) >= min(TERMS, 1000)


def largest_suggestions(pool):
    """A full list of the longest words, each of which counts for 64 terms with the longest names."""
    owners = {chr(0x2A700 + i): kanji(64) for i in range(64)}
    list(pool.map(put_term, owners.values(), owners))
    words = sorted("".join(rng.sample(list(owners), 64)) for _ in range(102))
    post([{"session": f"{i:04}" + "\x01" * 124, "phrase": " ".join(words[at:at + 3])}
          for at in range(0, 102, 3) for i in range(100)])
    post([{"session": f"{i}", "phrase": " ".join(kanji(100))} for i in range(1000)])  # the most words

    dismissed = sorted([words[0], *(kanji(64) for _ in range(1000))])
    list(pool.map(lambda word: call("PUT", "/dismissed/" + urllib.parse.quote(word), EDITOR), dismissed))
    assert call("GET", "/dismissed?limit=1000", EDITOR)["words"] == dismissed[:1000]
    call("DELETE", "/dismissed/" + urllib.parse.quote(dismissed[0]), EDITOR)

    def is_full(reply):
        found = [item for item in reply["rising"] if item["word"] in words]
        return len(reply["rising"]) == 100 and len(found) > 90 and found == [
            {"word": word, "sessions": 100, "expected": 0, "counts_for": [owners[letter] for letter in word]}
            for word in words[1:len(found) + 1]]

    wait_for(suggestions, is_full)


def large_dictionary(pool, letters):
    """The lists and suggestions keep up with 200,000 ordinary spellings, and a term of the longest ones."""
    spellings = [[f"{''.join(rng.choices(letters, k=8))}{n}-{i}" for i in range(100)] for n in range(2000)]
    list(pool.map(put_term, (own[0] for own in spellings), spellings))
    put_term("長い名前", [f"{i:02}" + "\ufdfa" * 62 for i in range(100)])  # Each folds to 2 KB.
    post([{"session": f"{i}", "phrase": "火鍋", "at": NOW.isoformat()} for i in range(DAILY)])
    put_term("火鍋")
    lists_with("火鍋")
    post([{"session": f"{i}", "phrase": "薬膳火鍋"} for i in range(DAILY)])
    wait_for(suggestions, lambda it: rising_counts_for(it).get("薬膳火鍋") == ["火鍋"])


def most_pairs(pool):
    """A full batch of phrases that have 200 terms each, and so 20 million pairs, with the longest names."""
    owners = {chr(0x2B000 + i): kanji(64) for i in range(1000)}
    list(pool.map(put_term, owners.values(), owners))
    phrases = ["".join(rng.sample(list(owners), 200)) for _ in range(1000)]
    sessions = {name: sum(1 << i for i, phrase in enumerate(phrases) if letter in phrase)  # one bit each
                for letter, name in owners.items()}

    with step("counting the most pairs"):
        post([{"session": "\x01" * 124 + f"{i:04}", "phrase": phrase} for i, phrase in enumerate(phrases)])
        shown = {item["term"]: item["with"] for item in lists_with(owners[phrases[0][0]])["rising"]}
    for name, own in sessions.items():
        ranked = sorted((-bin(own & theirs).count("1"), other) for other, theirs in sessions.items() if other != name)
        assert shown[name] == [{"term": other, "sessions": -count} for count, other in ranked[:3]], shown[name]


def main():
    letters = "アイウエオカキクケコサシスセソハヒフヘホラリルレロ"
    staples = sorted({"".join(rng.choices(letters, k=rng.randint(3, 8))) for _ in range(TERMS * 2)})
    staples = rng.sample(staples, TERMS)
    dictionary = dict.fromkeys([*staples, "トマト", "鍋", "チョコ"], []) | {"トマト鍋": ["とまとなべ"]}
    plain = Plain(dictionary | {"麻辣湯": []})

    with server(), ThreadPoolExecutor(8) as pool:
        with step(f"saving {len(dictionary)} terms"):
            list(pool.map(put_term, dictionary, dictionary.values()))
        days = [*range(35), *range(350, 416)]
        with step(f"posting {len(days) * DAILY} searches"):
            for days_ago in days:
                searches = make_day(days_ago, staples)
                list(pool.map(post, [searches[at:at + 1000] for at in range(0, DAILY, 1000)]))
                plain.add_day(days_ago, searches)

    with server(), ThreadPoolExecutor(8) as pool:  # The first one was killed.
        with step("recounting for a new term"):
            put_term("麻辣湯")
            lists = lists_with("麻辣湯")
        check(lists, plain)
        print({name: len(lists[name]) for name in ["rising", "seasonal", "fading"]})
        with step("the suggestions"):
            suggested = wait_for(suggestions, lambda it: it == plain.suggestions(it["through"]))
        assert [suggested[name][0]["word"] for name in ["rising", "seasonal", "common"]] == [
            "くるんじ", "簡単とまと鍋", "作り置き"], suggested
        print({name: len(suggested[name]) for name in ["rising", "seasonal", "common"]})
        with step("the largest requests"):
            largest_requests()
            largest_suggestions(pool)

    with server(STET_MEMORY="384M"), ThreadPoolExecutor(8) as pool, step("a large dictionary"):
        large_dictionary(pool, letters)
        most_pairs(pool)


if __name__ == "__main__":
    main()
