"""The site at its full load, with 20,000 terms and 100,000 searches a day, for the scripts in slow/."""
import itertools, random
from concurrent.futures import ProcessPoolExecutor, ThreadPoolExecutor

from .service import moment, post, put_term

LETTERS = "アイウエオカキクケコサシスセソハヒフヘホラリルレロ"
rng = random.Random(1)
TERMS = rng.sample(sorted({"".join(rng.choices(LETTERS, k=rng.randint(3, 8))) for _ in range(40_000)}), 20_000)
OTHERS = ["".join(rng.choices("簡単人気作置弁当時短節約夕飯朝食大量消費子供", k=3)) for _ in range(20_000)]
POPULARITY = list(itertools.accumulate(1 / (rank + 10) for rank in range(20_000)))


def post_day(days_ago):
    """Half of the searches have one term, and the rest two or three.

    Each has another word too, and in half of them nobody else types that word.
    """
    own, at = random.Random(days_ago), moment(days_ago)
    terms, others = (own.choices(words, cum_weights=POPULARITY, k=100_000) for words in [TERMS, OTHERS])
    terms = [" ".join([term, *own.choices(TERMS, cum_weights=POPULARITY, k=own.choice([0, 0, 1, 2]))])
             for term in terms]
    others[::2] = ("".join(own.choices(LETTERS, k=12)) for _ in range(50_000))
    post([{"session": f"{own.randrange(50_000):032x}", "phrase": f"{term} {other}", "at": at}
          for term, other in zip(terms, others)])


def load_site(more_terms):
    """Gives the server the dictionary, and the searches of the 99 days that the lists are made from."""
    with ThreadPoolExecutor(8) as pool:
        list(pool.map(put_term, [*TERMS, *more_terms]))
    with ProcessPoolExecutor(3) as pool:
        list(pool.map(post_day, [*range(35), *range(351, 415)]))
