# Trending recipe searches

An HTTP service that finds unusually popular searches on a Japanese recipe site. The site posts its
searches, editors keep a dictionary of dishes and ingredients, and anyone can read the rising,
seasonal and fading lists.

## Running it

    stet build
    EDITOR_TOKENS=aiko:[REDACTED] SITE_TOKENS=web:[REDACTED] tmp/main

| Setting | Meaning |
|-|-|
| `EDITOR_TOKENS`, `SITE_TOKENS` | Required. Bearer tokens, as `name:token,name:token` |
| `MIN_SESSIONS` | The different sessions that a term needs in the week to be shown. 5 by default |
| `HOST`, `PORT`, `DATA` | Where it listens and keeps its data: 127.0.0.1, 8080 and data/ by default |
| `HOSTS` | The host names that it answers to, once it's deployed |

In another shell, add a term, and post some usual traffic and a burst:

    curl -X PUT 127.0.0.1:8080/terms/唐揚げ --oauth2-bearer [REDACTED] \
      --json '{"kind": "dish", "spellings": ["からあげ"]}'

    search() {  # phrase, sessions, days ago
      at=$(date -u -d "$3 days ago" +%FT%TZ)
      items=$(seq -s, -f "{\"session\": \"s%g\", \"phrase\": \"$1\", \"at\": \"$at\"}" "$2")
      curl 127.0.0.1:8080/searches --oauth2-bearer [REDACTED] --json "{\"searches\": [$items]}"
    }

    search カレー 200 10; search カレー 200 0; search 鶏のカラアゲ 30 0
    sleep 2; curl 127.0.0.1:8080/trends

The reply has the week's dates and the three lists:

    {"from":"2026-12-31","through":"2027-01-06","has_last_year":false,
     "rising":[{"term":"唐揚げ","kind":"dish","sessions":30,"expected":0}],"seasonal":[],"fading":[]}

## Routes

| Route | Caller | What it does |
|-|-|-|
| `GET /trends` | anyone | The three lists, each with the most surprising term first |
| `POST /searches` | site | Stores up to 1,000 searches |
| `PUT /terms/NAME` | editor | Adds or replaces a term. 409 if another term has one of its spellings |
| `GET /terms/NAME`, `DELETE /terms/NAME` | editor | Reads or removes a term |
| `GET /terms?limit=&from=` | editor | A page of the dictionary. Pass its `next` as `from` |
| `GET /split?phrase=` | editor | Shows how a phrase is folded and split |
| `GET /healthz` | anyone | 200 while the server is up |

**A term** has a name and up to 100 other spellings, each of up to 64 characters. Its `kind` is
`dish`, `ingredient` or `ignored`. An ignored term is never listed, and keeps a word such as
フライパン from counting as パン.

**A search** has a `session` of up to 128 bytes, a `phrase` of up to 200 characters, and optionally
`at`, an RFC 3339 time that defaults to now. Use `at` to load last year's logs, and to make a retry
safe across midnight. The reply's `rejected` has the `index` and `reason` of each search that wasn't
stored: `blank_phrase`, `phrase_too_long`, `in_the_future` (by over five minutes) or `too_old` (over
420 days). A malformed batch gets 400, and none of it is stored.

## How the lists are made

Phrases and spellings are folded to hiragana, lower case and ordinary widths, and each phrase is
split by longest match from the left. A session counts once per term per day, in Japan's time.

A term's share of all sessions in the last seven days, including today, is compared with its share
in the 28 days before. In a list, `sessions` is the week's count, and `expected` is what the earlier
share would have given. The lists are empty until both periods have searches.

| List | The term's share |
|-|-|
| `rising` | Is at least 1.5 times what it was, by three standard deviations, and isn't seasonal |
| `seasonal` | Has risen like that, and also rose in the same week last year, moved by up to 14 days. That rise was at least 1.25 times, by two standard deviations, and gained at least half as much share |
| `fading` | Is at most two thirds of what it was, by three standard deviations |

While `has_last_year` is false there's nothing to call seasonal, so every rise is in `rising`. With
thousands of terms, a few reach the foot of a list by chance.

The lists are made in the background, and usually follow a post within a few seconds. An edit to the
dictionary applies to earlier searches too, and the previous lists are served until they've been
recounted. With 20,000 terms and 100,000 searches a day, a recount took half a minute, and the
server under 300 MB of memory.

## What's proved, and what's tested

Proved:
- A list that's read for the public has every saved entry of its kind whose number of different
  sessions reaches the minimum, and no others. Working out that number is only tested.
- A term's counter for a day counts each session that it's given exactly once. That the sessions come
  in order is checked on every call. Feeding it the day's searches is only tested.
- Splitting takes the longest spelling at each place, without overlaps, and misses none that begins
  outside another match. Loading the dictionary's spellings for it is only tested.
- Each katakana letter from ァ to ヶ is turned into its hiragana twin. The rest of folding, such as
  widths and voicing marks, is only tested.
- Given the shares, a term is rising, seasonal or fading exactly as the table says, and one with the
  same numbers as a week of last year's season is never `rising`. Choosing the weeks and adding up
  their days is only tested.
- No route or job removes a search from the oldest day that's kept, or a later one. That this is 420
  days ago, and older than any that the lists need, is only tested.

Checked at run time: the store refuses any change that would give a spelling to two terms.

Only tested: who may call each route, the order of the lists, recounts after an edit, and keeping
accepted searches through crashes, disk faults and simultaneous requests. test/busy_site.py checks
the built server's counts against a plain version, and sends it the largest requests.
