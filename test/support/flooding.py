"""The floods of a script's searches that test/floods.py and slow/flooded_load.py both send."""
from .service import searches

SHORT_TERMS = [chr(0x3400 + i) for i in range(500)]  # One letter each, so that the most fit in a phrase.


def new_words(phrase_number, count):
    """Returns words of two letters that no other phrase has."""
    numbers = range(phrase_number * count, (phrase_number + 1) * count)
    return [chr(0x7A00 + n % 4000) + chr(0x7A00 + n // 4000) for n in numbers]


def repeated_term(session_of):
    return [{"session": session_of(i), "phrase": f"{'卵' * 194}{i:06}"} for i in range(80_000)]


def repeated_words(session_of, count=40_000):
    return [{"session": session_of(i), "phrase": " ".join(new_words(i, 13) * 5)} for i in range(count)]


def shared_words():
    return [it for i in range(4000) for it in searches(" ".join(new_words(i, 67)), "script", 5)]
