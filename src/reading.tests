import ./days

const day = Date { year: 2027, month: 3, day: 1 }

// The two sessions begin and end on each side of a page's end.
test "each search is read once, and is a script's just if its session has over 100 that day" {
  before = each(0, 1, 99, 100, 101, 199, 200)
  (first, second) = (each(1, 100, 101, 200, 201), each(0, 100, 101, 450))
  sizes = Map.of_pairs(
    List.filled_by(Size(before), i => ("a{i.zero_pad(3)}", 1)) + [("b", first), ("c", second)]
  )

  var stored: store.Table<SearchKey, Searched, store.OnDisk> = store.Table()
  var wanted = List<(SearchKey, Bool)>()
  for session, size in sizes {
    for i in 0..size { wanted.push(((day, session, i.zero_pad(3)), size > 100)) }
  }

  for (key, _) in wanted { stored.put(key, Searched {}) }
  for offset in [-1, 1] { stored.put((days.plus(day, offset), "b", "x"), Searched {}) }

  var found = List<(SearchKey, Bool)>()
  while page_after(stored, day, found.last().map(it => copy it.0)) is some(page) {
    for i, search in page.searches() {
      is_script = not search.makes_pairs
      expect search.session == page.keys[i].1 and search.phrase == page.keys[i].2
      expect search.word_text == if is_script { "" } else { search.phrase }
      found.push((page.keys[i], is_script))
    }
  }

  expect found == wanted
}
