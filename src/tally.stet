// Counts the sessions that searched for each term in one day.
import ./splitting { TermId }

// Counts different sessions without keeping them all, by taking them in order. Only proofs have
// `seen`, which is every session that was added.
pub type Counter {
  pub readonly sessions: Size = 0,
  pub readonly sample: List<Text> = [],  // the first few of them
  latest: Text = "",
  seen: ProofOnly<List<Text>> = proof_only([]),
}
  // Each session counts exactly once.
  claim @sessions == @seen.size
  claim every session in @seen { @seen.count(other => other == session) == 1 }
  claim every session in @sample { @seen.has(session) }
  claim every session in @seen { session <= @latest }
  claim @sessions == 0 or @seen.has(@latest)

fn Counter.add(edit self, session: Str, sample_size: Size) {
  claim @seen == if (old @seen).has(session) { old @seen } else { old @seen + [session] }

  if session < @latest { panic("sessions come in order") }
  if @sessions > 0 and session == @latest { return }
  @sessions += 1
  @latest = session
  @seen = proof_only(@seen + [@latest])
  if @sample.size < sample_size { @sample.push(session) }
}

// A day that's being counted.
pub type Tally { sample_size: Size, everyone: Counter, terms: List<Counter> }

pub fn Tally.new(term_count: Size, sample_size: Size) -> Tally {
  Tally { sample_size, everyone: Counter {}, terms: List.filled(term_count, Counter {}) }
}

// Counts a search that had these terms. Searches have to come in the order of their sessions.
pub fn Tally.add(edit self, session: Str, terms: [TermId]) {
  @everyone.add(session, 0)
  for id in terms { @terms[id].add(session, @sample_size) }
}

// A day that has been counted.
pub data DayCounts {
  all: Size,                         // the sessions that searched for anything
  terms: List<Size>,                 // the sessions that searched for each term, by TermId
  samples: Map<TermId, List<Text>>,  // some of each term's sessions
}

pub fn Tally.finish(self) -> DayCounts {
  var samples = Map<TermId, List<Text>>()
  for id, counter in @terms {
    if not counter.sample.is_empty() { samples[id] = counter.sample }
  }

  DayCounts { all: @everyone.sessions, terms: @terms.map(counter => counter.sessions), samples }
}
