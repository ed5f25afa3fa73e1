// The lists as they were last worked out, and the only way to read them.
part earlier_editions

import time { Date }
import server/store
import ./term { Kind }
import ./trend { Trend }

// Another term that was searched for in one phrase with a listed one.
pub data Companion {
  term: Text,
  sessions: Int,  // that searched for both in the week, with each counted once a day

  // At least this many different sessions searched for both in the week.
  different_sessions: Int,
}

pub data Listing {
  term: Text,
  kind: Kind,
  trend: Trend,
  sessions: Int,  // in the week, with each counted once a day
  expected: Int,

  // At least this many different sessions searched for the term in the week.
  different_sessions: Int,
  companions: List<Companion> = [],  // with the most sessions first
}

// `listings` is private, so that no route can go around `public_list`.
pub type Edition {
  pub readonly last_day: Date,
  pub readonly has_last_year: Bool = false,

  // The highest minimum that these lists can be shown for. A recount only follows different
  // sessions as far as its own minimum, so it can't tell what reaches a higher one.
  pub readonly counted_to: Int,
  listings: List<Listing>,
}

pub fn Edition.new(
  last_day: Date,
  has_last_year: Bool,
  counted_to: Int,
  take listings: List<Listing>,
) -> Edition {
  Edition { last_day, has_last_year, counted_to, listings }
}

// Claims may look at every listing.
pub spec fn Edition.saved(self) -> [Listing] { @listings }

// What's left once every term and pair below the minimum is taken out.
pub spec fn Edition.reaching(self, min_sessions: Int) -> [Listing] {
  @listings
    .filter(listing => listing.different_sessions >= min_sessions)
    .map(listing => listing.reaching(min_sessions))
}

pub spec fn Listing.reaching(self, min_sessions: Int) -> Listing {
  Listing { ..self, companions: @companions.filter(it => it.different_sessions >= min_sessions) }
}

// The minimum is applied as a list is read, since it may have changed after this was saved.
pub fn Edition.public_list(self, trend: Trend, min_sessions: Int) -> List<Listing> {
  proved require min_sessions <= @counted_to
  claim result == @reaching(min_sessions).filter(listing => listing.trend == trend)

  proof either_order(@listings, trend, min_sessions)
  @listings
    .filter(listing => listing.trend == trend and listing.different_sessions >= min_sessions)
    .map(listing => listing.without_rare_companions(min_sessions))
}

fn Listing.without_rare_companions(self, min_sessions: Int) -> Listing {
  claim result == @reaching(min_sessions)

  Listing { ..self, companions: @companions.filter(it => it.different_sessions >= min_sessions) }
}

proof fn either_order(listings: [Listing], trend: Trend, min_sessions: Int) {
  claim listings
      .filter(it => it.trend == trend and it.different_sessions >= min_sessions)
      .map(it => it.reaching(min_sessions))
    == listings
      .filter(it => it.different_sessions >= min_sessions)
      .map(it => it.reaching(min_sessions))
      .filter(it => it.trend == trend)
}
