# Trending recipe searches

This HTTP service tells the editors of a Japanese recipe site what people suddenly feel like cooking.
The site posts its visitors' searches, and the editors keep a dictionary of dishes and ingredients.
Anyone can then read three lists of the dictionary's terms:

- `rising` has the terms that are unusually popular this week.
- `seasonal` has those that have risen, but also did at this time last year.
- `fading` has those that are much less popular than they were.

Each listed term comes with the terms that it's searched with. Editors are also shown the words that
visitors type and the dictionary is missing. Nothing is shown until enough different sessions have
searched for it, and this page calls that number *the minimum*.

The first four sections are enough to get started. The rest has the exact rules, the measurements and
a guide to the code.

## Running it

Build the server, and start it with one token for an editor and one for the site:

    stet build
    EDITOR_TOKENS=aiko:[REDACTED] SITE_TOKENS=web:[REDACTED] tmp/main

In another shell, add a term, post some usual traffic and a burst, and read the lists. This needs bash,
curl 7.82 or later, and GNU date.

    curl -X PUT 127.0.0.1:8080/terms/唐揚げ --oauth2-bearer [REDACTED] \
      --json '{"kind": "dish", "spellings": ["からあげ"]}'

    search() {  # phrase, sessions, days ago
      at=$(date -u -d "$3 days ago" +%FT%TZ)
      items=$(seq -s, -f "{\"session\": \"s%g\", \"phrase\": \"$1\", \"at\": \"$at\"}" "$2")
      curl 127.0.0.1:8080/searches --oauth2-bearer [REDACTED] --json "{\"searches\": [$items]}"
    }

    search カレー 200 10; search カレー 200 0; search 鶏のカラアゲ 30 0
    sleep 2; curl 127.0.0.1:8080/trends

The reply has the week's dates, which will differ for you, and the three lists. 唐揚げ is rising, since
30 sessions typed one of its spellings, though in katakana and inside a longer phrase:

    {"from":"2027-01-02","through":"2027-01-08","has_last_year":false,
     "rising":[{"term":"唐揚げ","kind":"dish","sessions":30,"expected":0,"with":[]}],
     "seasonal":[],"fading":[]}

## An editor's round

Go on in the same shell. Visitors start to search for something that the dictionary doesn't have:

    search "クルンジ 簡単" 40 0; sleep 2
    editor() { curl --oauth2-bearer [REDACTED] "$@"; }
    editor 127.0.0.1:8080/suggestions

    {"from":"2027-01-02","through":"2027-01-08","has_last_year":false,
     "rising":[{"word":"くるんじ","sessions":40,"expected":0,"counts_for":[]},
               {"word":"簡単","sessions":40,"expected":0,"counts_for":[]},
               {"word":"鶏のからあげ","sessions":30,"expected":0,"counts_for":["唐揚げ"]}],
     "seasonal":[],"common":[{"word":"かれー","sessions":200,"counts_for":[]}]}

クルンジ is a dish, so add it under the name that the public should see. 簡単 (easy) never will be, so
dismiss it:

    editor -X PUT 127.0.0.1:8080/terms/クルンジ --json '{"kind": "dish"}'
    editor -X PUT 127.0.0.1:8080/dismissed/簡単
    sleep 2; curl 127.0.0.1:8080/trends

Both are gone from the very next suggestions, and after the recount the new term is listed, with the
searches that it already had:

    "rising":[{"term":"クルンジ","kind":"dish","sessions":40,"expected":0,"with":[]},{"term":"唐揚げ", …

## What's proved, and what's only tested

The compiler proves these for every input:
- A session counts once for a term in a day, and a phrase is split by longest match.
- Given the days' counts, each term is in the right list with the right numbers.
- A term, a pair or a word is only shown if the minimum of different sessions were counted for it.
- The public's reply doesn't read the stored searches, which hold the session IDs and phrases.
- Each search in a batch that has been read is either stored or rejected with a reason, and none is
  erased until it's over 420 days old by the machine's clock.
- Every route but `GET /trends` and `GET /healthz` needs a token.

These are only tested:
- The proved steps are joined correctly, so that a recount follows each change, misses no search and
  is what the routes then send.
- Whole phrases are folded correctly, so that トマト and とまと share a count.
- The lists are in the right order.
- Accepted searches outlast crashes, disk faults and simultaneous requests.
- Each route takes just the right kind of token.
- Scripts are told from visitors, and the recounts keep up within their memory.

"The proofs and tests in detail", below, says where each proof stops.

## Limits to know about

### If you're an editor
- **A real surprise can be called seasonal.** One of last year's weeks may match it by chance. For
  terms that had 10 to 35 sessions a week, that happens to one real surprise in six to ten.
- **A yearly favorite can be called a surprise.** That's likely while `has_last_year` is false. A short
  feast is also `rising` if its own days are missing from last year's logs, though `has_last_year` is
  true. So is one that moves by more than 14 days, as the harvest moon does in 2028.
- **About one steady term in 500 is listed by chance.**
- **Suggested words are only pieces between spaces.** クルンジの作り方 doesn't count for くるんじ, and a
  name with a space in it is suggested as separate words. They're also shown folded, so ドバイチョコ
  appears as どばいちょこ.

### If you run the service
- **The site mustn't post a crawler's searches.** Every session counts toward the traffic, even if it
  matches no term. A crawler that keeps no cookies has a new session for each search, so it skews the
  lists, and no route takes searches back.
- **Have the site limit how fast one address gets new sessions.** A visitor who changes sessions counts
  as several. One who does so by script can get a word or a pair shown, or run a recount out of memory.
- **Allow 512 MB for 100,000 searches a day.** With no memory limit, the server took up to 420 MB on
  all 421 days of searches. In a run on 98 days, `MIN_SESSIONS=1` nearly doubled the memory.
- **`/healthz` doesn't say that the lists are fresh.** If recounts keep failing, it still gives 200,
  and the last lists are served with their own dates. Only those dates and the log show it.
- **Take a backup before you upgrade.** The server opens any earlier release's data, but that release
  may not be able to open it afterward.
- **Put a wrong clock right within six days.** One that stays wrong for a week can erase searches.

## Settings

| Setting | Meaning |
|-|-|
| `EDITOR_TOKENS`, `SITE_TOKENS` | Required. Bearer tokens, as `name:token,name:token` |
| `MIN_SESSIONS` | The different sessions that a term, a pair or a word needs in the week to be shown. 5 by default |
| `HOST`, `PORT`, `DATA` | Where it listens and keeps its data: 127.0.0.1, 8080 and data/ by default |
| `HOSTS` | The host names that it answers to, once it's deployed |

After you raise `MIN_SESSIONS`, `GET /trends` and `GET /suggestions` may each give a 503, `not_ready`,
until their recount ends. With the same or a lower one, a restart serves the previous replies at once.

## Routes

| Route | Caller | What it does |
|-|-|-|
| `GET /trends` | anyone | The three lists, each with the most surprising term first |
| `POST /searches` | site | Stores up to 1,000 searches |
| `PUT /terms/NAME` | editor | Adds or replaces a term. 409 if another term has one of its spellings |
| `GET /terms/NAME`, `DELETE /terms/NAME` | editor | Reads or removes a term |
| `GET /terms?limit=&from=` | editor | A page of the dictionary. Pass its `next` as `from` |
| `GET /split?phrase=` | editor | Shows how a phrase is folded and split |
| `GET /suggestions` | editor | The words that the dictionary is missing, in three lists |
| `PUT /dismissed/WORD` | editor | Keeps a word from being suggested. 400 unless it folds to one word of 1 to 64 characters |
| `DELETE /dismissed/WORD` | editor | Undoes that. 404 if the word isn't dismissed |
| `GET /dismissed?limit=&from=` | editor | A page of the dismissed words, as for `GET /terms` |
| `GET /healthz` | anyone | 200 while the server is up |

**A term** has a name and up to 100 other spellings, each of up to 64 characters. Its `kind` is
`dish`, `ingredient` or `ignored`. An ignored term is never listed, and keeps a word such as
フライパン from counting as パン.

**A search** has a `session` of up to 128 bytes, a `phrase` of up to 200 characters, and optionally
`at`, an RFC 3339 time that defaults to now. Use `at` to load the last 414 days' logs, and to make a
retry safe across midnight. The reply's `rejected` has the `index` and `reason` of each search that
wasn't stored: `bad_session`, `blank_phrase`, `phrase_too_long`, `in_the_future` (by over five
minutes) or `too_old` (over 420 days).

`bad_session` comes before any other reason. It means that the session is missing, null, empty, over
128 bytes, or has half of a surrogate pair. In a phrase, such a half is read as U+FFFD. Any other
malformed batch gets a 400 that names the field, one of over 4 MB gets 413, and none of either is
stored.

## How the lists are made

Phrases and spellings are folded to hiragana, lower case and ordinary widths, and each phrase is
split by longest match from the left. A session counts once per term per day, in Japan's time.

A term's share of all sessions in the last seven days, including today, is compared with its share
in the 28 days before. In a list, `sessions` is the week's count, and `expected` is what the earlier
share would have given. The lists are empty until both periods have searches.

| List | The term's share |
|-|-|
| `rising` | Is at least 1.5 times what it was, by three standard deviations, and isn't seasonal |
| `seasonal` | Has risen like that, and also rose in the same week last year, moved by up to 14 days. That rise was at least 1.25 times, by two standard deviations, and gained at least half as much share |
| `fading` | Is at most two thirds of what it was, by three standard deviations |

Last year's season is the 63 days from 48 days before the same date last year through 14 days after
it. `has_last_year` is true just when those have no seven days in a row without a search. While it's
false, a yearly favorite may be in `rising`, though a term can still be seasonal.

The lists are made in the background, and usually follow a post within a few seconds. An edit to the
dictionary applies to earlier searches too, and the previous lists are served until they've been
recounted. Only a term that's removed or ignored goes at once.

## What a term is searched with

Each item's `with` has up to three other terms that were searched for together with it in the week.
The most `sessions` come first, and ties go by name. If 12 sessions search for "鯖缶 大根", 8 for
トマトと鯖缶 and 10 for 鯖缶 alone, its item is:

    {"term":"鯖缶","kind":"dish","sessions":30,"expected":0,
     "with":[{"term":"大根","sessions":12},{"term":"トマト","sessions":8}]}

Two terms are together when one phrase splits into both, in either order and in any spelling. A
session counts once per pair per day, and two separate searches don't make a pair.

The other term needn't be in a list. But it's left out, and takes no place, if it's ignored or if
fewer than the minimum of different sessions searched for the pair in the week. A term that's removed
or ignored goes at once, and the recount fills its place.

## How words are suggested

A word is a piece of a folded phrase between spaces, and a session counts once per word per day. A
word is left out where it lies wholly inside one match, as "au" does in the dish "pot au feu". It's
never suggested if it has over 64 characters, is dismissed, is a spelling of any term, or had fewer
than the minimum of different sessions in the week. Nor is a word that can't be sent in a path, and so
couldn't be dismissed: U+FFFD, `.`, `..`, or one such as `a/..`, where those dots are a whole piece
between `/`, `\` or `;`.

| List | Its first 100 words |
|-|-|
| `rising`, `seasonal` | Pass the same tests as terms do, in the same order, with ties by word |
| `common` | Are neither, with the most `sessions` first and ties by word. It needs no earlier weeks, so you can start a dictionary from it |

`counts_for` names the terms that the word splits into by itself, without repeats or ignored ones. It
shows that 卵なし (no eggs) is being counted as ナシ (pear), which adding it as an ignored term stops.
Dismissing a word only hides it from editors, and changes no count.

A word that's dismissed, or becomes a spelling, goes at once. Other changes wait for a recount, and
the previous suggestions are served meanwhile, or a 503 before the first. That recount pauses while
the public lists are made.

## Scripts

A session with over 100 different folded phrases on one day is taken for a script, and adds no pairs and
no words on that day, not even from its first 100. It still counts for its terms and toward the site's
traffic, and its searches are accepted and kept. So what one session types takes little memory, though
it takes time to read and split.

A script that keeps changing its session gets past the rule, and "Speed and memory" says how much of
that the server can take. If a recount runs out of memory, the old lists or suggestions are served, and
the log repeats `stopped by its memory limit`. That goes on until those searches leave the week, or you
restart with more memory.

## Erasing, and a wrong clock

A search's phrase and session ID are kept until it's over 420 days old by the machine's clock. The
service can't know the true date, so it's wary of a *jump*, which is when today's date in Japan is
more than two days from the last date that it saw, in either direction. Time spent stopped counts,
and first opening the first release's data is a jump too.

After a jump nothing is erased until the seventh day after the new date. Another jump starts the wait
again from its own date, and a restart doesn't shorten it. Then erasing goes on by itself. Each jump
gets one line in the log, beside the store's own warning if the clock went back:

    WARNING: clock jump from 2027-01-07 to 2029-03-17, so erasing waits for a week

That has limits:
- A clock that stays wrong for a week does erase. The week is by that clock too, so one that also runs
  fast gets there sooner, and one that gains no more than two days at a time never jumps.
- Posts and lists still go by the clock. A search without `at` keeps the date that the clock gave it,
  and one with a true `at` may be rejected as `too_old` or `in_the_future`.

## Speed and memory

These were measured at *the full load*, which is 20,000 terms and 100,000 searches a day. Half of the
searches have two or three terms, and half have a word that nobody else typed. slow/full_load.py runs it.

| What was measured | Result |
|-|-|
| A recount of the lists, after an edit to the dictionary | About 13 seconds |
| The suggestions, after a post or an edit | Within about 30 seconds |
| Memory on 99 days of searches, with no limit | About 350 MB |
| Memory on all 421 days, with no limit | Up to 420 MB |
| Memory on all 421 days, with `STET_MEMORY=512M` | 286 MB |
| The lists, after one script's 80,000 longest searches | Within 10 seconds |
| The lists, after a million of those | Within about 30 seconds |

The week's searches that have several different terms are kept in memory, with their sessions' IDs,
which takes about 70 MB. A phrase's pairs grow with the square of its terms, so each 1,000 searches for
200 listed terms add about 0.7 seconds to each recount for a week.

A recount of the suggestions reads all 98 days again, so a site that posts all the time keeps about 40%
of a core busy with them. Its memory grows with the week's different words.

The next table shows how much the server took within one week from a script that keeps changing its
session. Each kind was tried by itself, at the full load and with `STET_MEMORY=512M`.
slow/flooded_load.py checks the middle column.

| Each search has its own session, and | It kept up with | What ran out of memory |
|-|-|-|
| One term, 194 times | 80,000 searches | No more were tried |
| 200 different terms | 10,000, with the lists up to 25 seconds late | The lists, at 20,000 |
| 67 words that nobody else types | 30,000 | The suggestions, at 60,000 |
| 67 new words that four other sessions type too | 2,000 | The suggestions, at 5,000 |

## The proofs and tests in detail

The lists and the suggestions are made in three steps: a recount counts each day's stored searches, it
works out the lists and saves them, and a route sends what was saved. The proofs cover the steps one at
a time. So for every rule below, these are only tested:
- A recount follows each change, uses the latest dictionary and misses no search.
- What it works out is what's saved, and the routes send the replies that the proofs are about.
- The minimum that's used is `MIN_SESSIONS`.
- The sessions that are left out as scripts are just those with over 100 phrases that day.

Nothing proves that a recount finishes, or bounds its memory. The proofs also assume that Stet's store
does what it says.

### The minimum
It's proved that a term is only listed if at least the minimum of different sessions were counted for
it in the week. A saved term that reaches it is shown, unless it has been removed or ignored.
`GET /trends` gives 503 just when there are no lists yet, or the minimum is higher than they were
counted for.

How far an earlier release's lists were counted is an estimate, which NOTES.md describes. That's only
tested.

### Privacy
It's proved that `GET /trends` doesn't read the stored searches. Its reply comes from the saved lists
and the dictionary, and a saved term or pair that's below the minimum makes no difference to it. The
proof says nothing of how long a reply takes.

It's only tested that the saved lists don't depend on session IDs or a term below the minimum, or on
the text around a phrase's terms unless that makes its session a script. They do depend on the number
of sessions. It's also only tested that neither IDs nor phrases reach the log.

### Once a day
It's proved that a session counts once in a day's total, and once for each of its terms. Each search
that's counted was stored under that day, and all days are split by the same dictionary. This and the
proof of a pair's count rely on a day's sessions coming in order, which is checked at run time.

### Spellings and longest match
It's proved that phrases are matched against every folded spelling in the dictionary and no others, each
for a term that has it. Splitting takes the longest spelling at each place, without overlaps, and misses
none that begins outside another match. The step that converts one letter gives the right hiragana for
each katakana from ァ to ヶ.

It's only tested that whole phrases and spellings are folded correctly, in script, case, width and
voicing marks. It's also only tested that every match is counted, and that `GET /split` shows the same
ones. At run time, the store refuses any change that would give a spelling to two terms.

### The lists
Given the days' counts, it's proved that a term that isn't ignored is rising, seasonal or fading exactly
as "How the lists are made" says, with the right `sessions`, `expected` and `has_last_year`. The right
weeks are compared on every date, including leap days. A term with the same counts as a week of last
year's season is never `rising`.

The order of the lists, and the reply's `from` and `through`, are only tested. So is the rule that no
term is listed twice.

### What's in `with`
Given the days' counts, it's proved that a `with` has up to three other terms that aren't ignored, and
whose pairs at least the minimum of different sessions searched for. Each has its pair's true count
without the scripts, which is never more than the item's. A recount only leaves such a term out for
three that have as many sessions or more. A term that's removed or ignored is gone from the next reply.

The order is only tested, and so is which of two terms that tie is left out. It's also only tested that
no term is there twice, and that an earlier release's pairs are dropped.

### Suggested and dismissed words
It's proved that a word is only suggested if at least the minimum of different sessions were counted for
it in the week, each from a stored search that has the word. It's never shown while it's dismissed or is
a term's spelling. Given the days' counts, it's in the right list, with the right `sessions` and
`expected`. The route gives 503 just when nothing is saved yet, or a saved word isn't known to reach the
minimum. `GET /trends` doesn't read the dismissed or suggested words.

It's only tested that no word is missed, that a script adds none, and that each can be dismissed as it's
shown. The same goes for which words lie inside a match, the order, the first 100, `counts_for` and the
64 characters. The three routes for dismissing are only tested too, as are the rules that a dismissal
outlasts restarts and edits, and changes neither the saved lists nor the dictionary.

### No search is lost
Once a batch has been read, it's proved that each search in it is either rejected with a reason, or
stored under its day in Japan, its session and its folded phrase. None is erased until it's over 420
days old by the machine's clock, and the lists need none that old.

It's only tested that a batch is read correctly whatever its sessions and phrases, and that the right
searches are rejected. It's also only tested that old ones are erased, and that accepted ones outlast
crashes, disk faults and simultaneous requests.

### A wrong clock
It's proved that no search is erased at a jump, or before the seventh day after the last jump that was
saved. So a clock that's off by a fixed number of days, for up to six days, erases nothing that the
lists need.

It's only tested that each jump is saved and logged once, across restarts and on an earlier release's
data, and that erasing goes on afterward. A clock that's set wrong several times is only tested too.

### Who may call
It's proved that every route but `GET /trends` and `GET /healthz` needs a token.

It's only tested that this has to be an editor's or the site's, as "Routes" says. That test finds the
routes by itself, so it covers new ones. At run time, the store also refuses any change to the
dictionary or the dismissed words that isn't an editor's, and any search that doesn't come from the site.

## Working on the code

NOTES.md lists the rules that must always hold. A change has to pass `stet prove --thorough`, and then
`stet test --thorough --scripts`.

| Job | Where it is in src/ |
|-|-|
| Routes | public, intake, dictionary, suggestions and dismissals |
| Stored data, and erasing it | state, edition, shortlist, retention and jumps |
| Folding and splitting a phrase | folding, splitting and vocabulary |
| Counting a day | reading, tally and combinations |
| Comparing weeks | days, history, samples and trend |
| Making the public lists | publisher, lists and companions |
| Making the suggestions | suggester and ranking |
| Taking turns between those two | pacing |

src/model.tests is a slow, plain version of the service that shares no code with it, and
src/histories.tests compares the lists and the suggestions with it on drawn histories. The tests that
run the whole server take their steps from src/scenes.tests.

test/busy_site.py compares the built server with a plain version of its own. It also sends the largest
requests, and checks that the lists and the suggestions keep up with 200,000 spellings in 384 MB of
memory, and that the lists do with a batch of 20 million pairs. test/floods.py checks that both keep up
with scripts' searches of many shapes in 192 MB. The scripts in slow/ are run by hand, and share
test/support/ with these two.
