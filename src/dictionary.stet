// The routes by which editors maintain the dictionary.
import error
import json { Json }
import server/http { Request, Response, SignedIn, WithSlashes }
import server/verbs { Verbs }
import ./state { database }
import ./term { Kind, Spelling, Term }

pub fn add_routes(edit router: http.Router<Text>) { router.write("PUT /terms/:name*", save) }

data TermView is Json { name: Text, kind: Kind, spellings: List<Spelling> }

fn view(name: Str, entry: Term) -> TermView {
  TermView { name, kind: entry.kind, spellings: entry.spellings }
}

fn save(caller: SignedIn<Text>, request: Request, name: WithSlashes, entry: Term) -> Response {
  _ = error.check_field("name", Spelling.of(name.text), "must have 1 to 64 characters")
  database.write(request, caller, (state, _) => {
    status: u16 = if state.terms.has(name.text) { 200 } else { 201 }
    state.terms.put(name.text, entry)
    http.json_of(status, view(name.text, entry))
  })
}
