// How the lists are stored, and how those that earlier releases saved are read.
part of edition

// Earlier releases' pairs may be below the minimum, so their listings are read with none.
pub Listing is store.Row {
  companions as "common_companions"
  removed = ["companions"]
}

pub Edition is store.Row {
  version = 2

  fn upgrade(take old: EditionV1) -> Edition {
    cut_short = old.listings.filter(it => it.may_be_cut_short()).map(it => it.different_sessions)
    Edition {
      last_day: old.last_day,
      has_last_year: old.has_last_year,
      counted_to: cut_short.min() else Int.max_value(),
      listings: old.listings,
    }
  }
}

// An edition from before `counted_to` was saved.
data EditionV1 { last_day: Date, has_last_year: Bool = false, listings: List<Listing> }

// The first release's flag promised less, so its editions read as false until they're made again.
pub EditionV1 is store.Row {
  has_last_year as "has_whole_season"
  removed = ["has_last_year"]
}

// Whether an EditionV1's `different_sessions` may be too low. Its minimum is taken to have been at
// least the usual 5, unless that few sessions couldn't have added up to the week's.
fn Listing.may_be_cut_short(self) -> Bool {
  @different_sessions < @sessions
    and (@different_sessions >= 5 or i128(@different_sessions) * 7 < @sessions)
}
