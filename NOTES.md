# Notes

No question about the spec is open.

## Rules that must always hold
1. Nobody is shown a term, a pair or a suggested word that fewer than the minimum number of different
   sessions searched for in the week. That goes for editors too, and for a fading term, however
   popular it was. One session that comes back every day is still one.
2. After the minimum is raised, a 200 has the terms, pairs and words that reach it. A restart with the
   same or a lower one serves the previous replies at once.
3. A session counts once for a term, a pair or a word in a day, however often it searches or the site
   posts it.
4. Spellings that the dictionary treats as equal share one count, in hiragana or katakana, and no
   spelling belongs to two terms.
5. A phrase is split by longest match: トマト鍋 isn't counted as トマト if the dictionary has both.
6. A rise that matches last year's is called seasonal, and never a surprise.
7. `has_last_year` is never true while a whole week of last year's season has no searches.
8. A term that's removed or ignored is in no list and no `with` of the very next reply.
9. A term is never in its own `with`, and a pair's `sessions` is never more than its item's.
10. A word that's dismissed, or is a spelling in the dictionary, is never suggested. Every word that
    is suggested can be dismissed as it's shown, so a word such as `a/..` isn't suggested.
11. Dismissing a word, or undoing that, never changes the public lists.
12. A search that the service accepted isn't lost while the lists need it, even in a crash, or if the
    clock jumps and is put right within six days. README.md has the limits on a wrong clock.
13. Within the 4 MB limit, whatever strings one search has for its session and phrase, the rest of the
    batch is treated as it would be without it.
14. Only editors change the dictionary, dismiss words or see suggestions, and only the site posts
    searches.
15. No session ID or phrase is shown to the public, or written to the log.
16. Loading the dictionary takes memory in proportion to its spellings, and no request loads it all.
17. Whatever one session types, and however often, the lists and the suggestions keep following posts
    within 512 MB.

## Other rules

### Requests
- A term is addressed by its exact name. To rename it, or merge it into another, remove it first.
- `/terms/` and `/dismissed/` with nothing after them get 404.
- The site's own mistake gets the 400 even in a search that has a bad session.
- A body that isn't UTF-8 isn't JSON, and gets 400. Half of a surrogate pair has to be an escape.
- A token that's in both settings is the site's.

### Folding and splitting
- Voicing marks, small kana and the long vowel mark aren't folded away: カキ isn't カギ. Kanji and
  their readings are equal only if the dictionary says so.
- A space breaks a match, unless the spelling has a space there too.
- Of two spellings that overlap in a phrase, the one that begins first wins, even if it's shorter.

### The lists
- A list is ordered by the square of each term's standard deviations, rounded down to a whole number.
  Ties, there and in a `with`, go by the code points of the terms' names, unfolded.
- A fall is fading whether or not it also happened last year.
- On February 29, the same date last year is February 28.
- After the minimum is lowered, the terms that now reach it are listed at once, but such pairs and words
  wait for the recount.

### Suggestions
- A word that's inside a match in one place still counts where it stands outside one, even in the same
  phrase. A match of an ignored term leaves a word out too.
- A word that has faded is in `common`. One that's past the 100th of `rising` or `seasonal` isn't.
- Words are ordered by their code points, and their 64 characters are counted after folding.
- A word that's a spelling can be dismissed, and stays dismissed if its term is removed.
- Until the recount, `counts_for` may name a term that has been removed or ignored.
- The suggestions' dates can lag the public lists' until their own recount ends. That may see part of
  a post that arrives while it runs, and the next one counts all of it.

### The clock
- A new store's first date isn't a jump.
- A date counts as seen once a change is saved on it, so three days in which the disk takes no writes
  end in a jump.

### From an upgrade until the first recount ends
- If the data is the first release's, `has_last_year` is false.
- If it's from a release in which pairs had no minimum, each `with` is empty.
- If it's from a release that didn't save its minimum, that's estimated from the saved lists, and taken
  to be at least 5 where they don't show it. If it was higher, `GET /trends` may give 503 though it
  hasn't changed. If it was lower, and is raised in the same restart, a term of up to 28 sessions may
  be missing.
