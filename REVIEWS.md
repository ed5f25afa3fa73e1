# Reviews

## 2027-01-07, at 8dc1335
Tried on the built server:
- 25 drawn histories against a model of my own, with searches at both ends of Japan's day.
- Odd sessions, phrases, dates and JSON, and adding and dismissing 43 odd words.
- Strangers and wrong tokens, repeated posts, 16 editors claiming one spelling, and what's logged.
- Kills while posting, a second server on the same data, each data file cut short, and a linked folder.
- *The full load*, as in slow/full_load.py: 20,000 terms, and 100,000 searches on each of 99 days. Also
  edits while old logs load, other minimums, and 2 million spellings, which took 961 MB but kept up.

No count was wrong, and no accepted search was lost. I read the rules for a wrong clock and for erasing,
but didn't run them, since that needs another clock.

### Bugs
1. **One visitor can stop the public lists, on a server that's held to 512 MB.**
   - Input: the full load, `STET_MEMORY=512M`, and the term 卵. One session makes 80,000 searches today,
     each of them 卵 194 times and then a serial number of six digits. Then 1,500 sessions search for
     another term.
   - Right answer: that term is rising within seconds. These phrases have one term and no pair, and add
     one session to 卵. With 無, which isn't a term, in place of 卵, it took 6.5 s and 258 MB.
   - What it did: the term wasn't listed in 100 s, nor in 100 s after a restart. The log repeated
     `background task 1 was stopped by its memory limit`, while `/trends` gave the old lists under
     today's date and `/healthz` gave 200. Removing 卵 from the dictionary brought the lists back.
   - It takes a script. 40,000 such searches did no harm. With no memory limit the lists kept up, and
     the peak went from 238 MB to 483.
2. **The suggested word � (U+FFFD) can't be dismissed as it's shown.**
   - Input: on a fresh server, 20 sessions search for `"ケーキ \ud83c"`, an emoji cut in half after a
     space. `GET /suggestions` then has the word `�`. Send `PUT /dismissed/%EF%BF%BD`.
   - Right answer: 204, and the word is gone. README.md only refuses what doesn't fold to one word of
     1 to 64 characters.
   - What it did: 404, `word: it wasn't found`, and the word stayed. `PUT /terms/%EF%BF%BD` gets 404 too.
     Longer words with � in them work, and so does putting `%20` in front. But once it's dismissed that
     way, `DELETE /dismissed/%EF%BF%BD` still gets 404.

### For the owner to decide
- **Should one visitor be able to stop the suggestions?** README.md says that their memory grows with
  the week's words, and nothing bounds it. At the full load, one session made 40,000 searches, each with
  13 new words typed five times, none of which could be suggested. The peak was 540 MB. With
  `STET_MEMORY=512M` the suggestions stopped following posts, even after a restart, though posts and the
  public lists went on. Five sessions that shared 20,000 searches of 67 new words took 643 MB, and 80,000
  took 2.2 GB. `MIN_SESSIONS=1` with `STET_MEMORY=512M` stops them with no such visitor.
- **May raising the minimum hide popular terms until the recount?** After a restart with 6 in place of 5,
  鯖缶 was missing, though 301 sessions had searched for it that day. At the full load, going from 5 to 40
  gave 200 with three empty lists for 20 s, where seven terms belonged in `rising`.
- **May the public see one visitor's pair?** One session searched for "鯖缶 離乳食", and others for each
  term alone. 鯖缶's `with` showed 離乳食 with 1 session. NOTES.md already asks this.
- **Should `has_last_year` be true when a short feast's own days are missing?** I loaded last year's
  season but for the three days through the same date. Today's 七草粥 was in `rising`, with
  `has_last_year` true. That follows the seven-day rule, but an editor will read it as a real surprise.
