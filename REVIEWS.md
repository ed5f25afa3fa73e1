# Reviews

## 2027-01-07, at 8dc1335
Tried on the built server:
- 25 drawn histories against a model of my own, with searches at both ends of Japan's day.
- Odd sessions, phrases, dates and JSON, and adding and dismissing 43 odd words.
- Strangers and wrong tokens, repeated posts, 16 editors claiming one spelling, and what's logged.
- Kills while posting, a second server on the same data, each data file cut short, and a linked folder.
- *The full load*, as in slow/full_load.py: 20,000 terms, and 100,000 searches on each of 99 days. Also
  edits while old logs load, other minimums, and 2 million spellings, which took 961 MB but kept up.

No count was wrong, and no accepted search was lost. I read the rules for a wrong clock and for erasing,
but didn't run them, since that needs another clock.

### Bugs
1. **One visitor can stop the public lists, on a server that's held to 512 MB.**
   - Input: the full load, `STET_MEMORY=512M`, and the term 卵. One session makes 80,000 searches today,
     each of them 卵 194 times and then a serial number of six digits. Then 1,500 sessions search for
     another term.
   - Right answer: that term is rising within seconds. These phrases have one term and no pair, and add
     one session to 卵. With 無, which isn't a term, in place of 卵, it took 6.5 s and 258 MB.
   - What it did: the term wasn't listed in 100 s, nor in 100 s after a restart. The log repeated
     `background task 1 was stopped by its memory limit`, while `/trends` gave the old lists under
     today's date and `/healthz` gave 200. Removing 卵 from the dictionary brought the lists back.
   - It takes a script. 40,000 such searches did no harm. With no memory limit the lists kept up, and
     the peak went from 238 MB to 483.
2. **The suggested word � (U+FFFD) can't be dismissed as it's shown.**
   - Input: on a fresh server, 20 sessions search for `"ケーキ \ud83c"`, an emoji cut in half after a
     space. `GET /suggestions` then has the word `�`. Send `PUT /dismissed/%EF%BF%BD`.
   - Right answer: 204, and the word is gone. README.md only refuses what doesn't fold to one word of
     1 to 64 characters.
   - What it did: 404, `word: it wasn't found`, and the word stayed. `PUT /terms/%EF%BF%BD` gets 404 too.
     Longer words with � in them work, and so does putting `%20` in front. But once it's dismissed that
     way, `DELETE /dismissed/%EF%BF%BD` still gets 404.

### For the owner to decide
- **Should one visitor be able to stop the suggestions?** README.md says that their memory grows with
  the week's words, and nothing bounds it. At the full load, one session made 40,000 searches, each with
  13 new words typed five times, none of which could be suggested. The peak was 540 MB. With
  `STET_MEMORY=512M` the suggestions stopped following posts, even after a restart, though posts and the
  public lists went on. Five sessions that shared 20,000 searches of 67 new words took 643 MB, and 80,000
  took 2.2 GB. `MIN_SESSIONS=1` with `STET_MEMORY=512M` stops them with no such visitor.
- **May raising the minimum hide popular terms until the recount?** After a restart with 6 in place of 5,
  鯖缶 was missing, though 301 sessions had searched for it that day. At the full load, going from 5 to 40
  gave 200 with three empty lists for 20 s, where seven terms belonged in `rising`.
- **May the public see one visitor's pair?** One session searched for "鯖缶 離乳食", and others for each
  term alone. 鯖缶's `with` showed 離乳食 with 1 session. NOTES.md already asks this.
- **Should `has_last_year` be true when a short feast's own days are missing?** I loaded last year's
  season but for the three days through the same date. Today's 七草粥 was in `rising`, with
  `has_last_year` true. That follows the seven-day rule, but an editor will read it as a real surprise.

## 2027-01-07, at ca705c3
**I found no new bug.** The two above are still open, since the code hasn't changed. I tried what that
review left out, on the built server with a shifted clock:
- 790 days, one after another, with a gap of eight. On both sides of 71 of Japan's midnights, including
  those around February 29 and a year after it, `/trends` matched a model of my own. Those lists had
  seasonal and fading terms, but no rising one.
- Clocks 30, 365 and 800 days ahead and then put right, while running, and 730 ahead across a restart.
  Erasing went on afterward, and took just the days that were due.
- Whether erased phrases and session IDs leave the data files. They did, within a day. After a clock was
  put right they seemed to stay for weeks, but only when I skipped hours at a time, and not minutes.
- *The full store*: the full load on all 421 days that are kept, which is 42 million searches in 2.4 GB.
  Posts, edits, restarts and erasing kept up, with and without `STET_MEMORY=512M`. So did posts while a
  backlog of 100 days was being erased.
- Data from four earlier releases, stopped cleanly or killed. The lists were right after the upgrade,
  and the old release refused the data without harming it.
- A disk that takes no writes across midnight, and then does again.
- Folding each character below U+20000, but for most kanji, and dismissing what it folds to. Also words
  that look like paths, paging through 53,000 words, and batches that are slowest to fold.

README.md's "under 350 MB" was measured on 99 days. On the full store with no memory limit, the peak was
372 to 402 MB after a restart, and about 420 MB while loading. With `STET_MEMORY=512M` it was 286 MB.

### For the owner to decide
Both follow README.md's rules. They were seen on one site with 20,000 sessions a day and 1,200 terms,
each searched for at random at a steady rate in both years. Then 300 of the terms rose, this week only.
- **Should one real surprise in six or seven be called seasonal, for smaller terms?** Of 100 terms that
  went from about 10 sessions a week to 30, 13 were `seasonal` and 76 `rising`. Of 100 that went from 35
  to 70, 16 were `seasonal` and 78 `rising`. None had a season: one of last year's 29 weeks was high by
  chance. All 100 that went from 140 to 280 were `rising`. README.md gives the odds that a steady term is
  listed, but not these.
- **May a crawler that keeps no cookies turn the lists over?** I added 100,000 searches today for `x`,
  which is no term, each with a new session. `rising` went from 255 terms to 12, and `fading` from none
  to 412, though no term's count had changed. README.md says that every session counts toward the
  traffic. But no route takes searches back, so they'd skew the lists for five weeks, and be part of
  last year's season a year later.

## Since those reviews
Both bugs are fixed, and the owner has settled all six questions. README.md and NOTES.md have the rules.
