# Notes

## Open questions about the spec
- **What is the minimum number of sessions, and over what time?** It's a setting, 5 by default, and
  means different sessions in the seven days that the lists cover. One session that comes back every
  day doesn't reach it.
- **May a term be shown as fading once it's below the minimum?** No, since the spec says "never". So
  a term that drops to almost nothing leaves the lists, however popular it was.
- **Does an edit to the dictionary apply to earlier searches?** Yes. Otherwise every new term would
  look like a surprise. The price is that phrases are stored with their session IDs.
- **When does a rise match last year's?** When the term also rose within two weeks of the same date,
  by at least half as much.

## Rules that must always hold
1. A term that fewer than the minimum number of sessions searched for is never shown to the public.
2. A session counts once for a term in a day, however often it searches or the site posts it.
3. Spellings that the dictionary treats as equal share one count, in hiragana or katakana, and no
   spelling belongs to two terms.
4. A phrase is split by longest match: トマト鍋 isn't counted as トマト if the dictionary has both.
5. A rise that matches last year's is called seasonal, and never a surprise.
6. A search that the service accepted isn't lost while the lists need it, even in a crash.
7. Only editors change the dictionary, and only the site posts searches.
