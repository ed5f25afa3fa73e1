// The routes by which editors maintain the dictionary.
import error
import json { Json }
import server/http { Request, Response, SignedIn, WithSlashes }
import server/verbs { Verbs }
import ./search
import ./state { database }
import ./term { Kind, Spelling, Spellings, Term }
import ./vocabulary { Entry }

pub fn add_routes(edit router: http.Router<Text>) {
  router.read("GET /terms", list)
  router.read("GET /terms/:name*", show)
  router.write("PUT /terms/:name*", save)
  router.write("DELETE /terms/:name*", remove)
  router.read("GET /split", split)
}

data TermView is Json { name: Text, kind: Kind, spellings: List<Spelling> }

fn view(name: Str, entry: Term) -> TermView {
  TermView { name, kind: entry.kind, spellings: entry.spellings }
}

pub type PageSize = Int where 1 <= it <= 1000
pub data WantedPage is http.Query { from: Text = "", limit: PageSize = 100 }

data TermPage { terms: List<TermView>, next: Text? }
TermPage is Json { writes_null = true }

fn list(_: SignedIn<Text>, request: Request, wanted: WantedPage) -> TermPage {
  database.read(request, state => {
    page =
      state.terms.all().page(wanted.from, wanted.limit, (name, entry) => some(view(name, entry)))
    TermPage { terms: page.items, next: page.next }
  })
}

fn show(_: SignedIn<Text>, request: Request, name: WithSlashes) -> TermView {
  view(name.text, error.found(database.read(request, state => state.terms.get(name.text))))
}

data SentTerm is Json { kind: Kind, spellings: Spellings = [] }

fn save(caller: SignedIn<Text>, request: Request, name: WithSlashes, sent: SentTerm) -> Response {
  _ = error.check_field("name", Spelling.of(name.text), "must have 1 to 64 characters")
  entry = Term { kind: sent.kind, spellings: sent.spellings }
  spellings = entry.folded_spellings(name.text)
  if spellings.has("") {
    fail error.bad_request("A spelling is blank.", code: "blank_spelling")
  }

  database.write(request, caller, (state, _) => {
    for spelling in spellings {
      (owner, _) = state.terms.find(it => it.spelling, spelling) else continue
      if owner != name.text { return spelling_taken(spelling, owner) }
    }

    status: u16 = if state.terms.has(name.text) { 200 } else { 201 }
    state.terms.put(name.text, entry)
    http.json_of(status, view(name.text, entry))
  })
}

fn spelling_taken(spelling: Str, owner: Str) -> Response {
  refusal = json.object()
    .put("error", "spelling_taken")
    .put("message", "Another term has this spelling.")
    .put("spelling", spelling)
    .put("term", owner)

  http.json(409, refusal.finish())
}

fn remove(caller: SignedIn<Text>, request: Request, name: WithSlashes) -> Response {
  database.write(request, caller, (state, _) => {
    if not state.terms.has(name.text) { fail error.not_found() }
    state.terms.remove(name.text)
    http.empty(204)
  })
}

data Sample is http.Query { phrase: Text }
data Split is Json { folded: Text, terms: List<Entry> }

// Shows an editor how a phrase would be counted, without counting it.
fn split(_: SignedIn<Text>, request: Request, sample: Sample) -> Split {
  folded = error.check_field("phrase", search.folded_phrase(sample.phrase), "is too long")
  database.read(request, state => Split { folded, terms: vocabulary.entries_in(state, folded) })
}
