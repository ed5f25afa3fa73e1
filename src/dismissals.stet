// The routes by which editors wave away the words that will never be terms.
import error
import json { Json }
import server/http { Request, Response, SignedIn, WithSlashes }
import server/verbs { Verbs }
import ./dictionary { WantedPage }
import ./folding { fold }
import ./state { Dismissed, database }
import ./word { Word }

pub fn add_routes(edit router: http.Router<Text>) {
  router.read("GET /dismissed", list)
  router.write("PUT /dismissed/:word*", add)
  router.write("DELETE /dismissed/:word*", remove)
}

data WordPage { words: List<Text>, next: Text? }
WordPage is Json { writes_null = true }

fn list(_: SignedIn<Text>, request: Request, wanted: WantedPage) -> WordPage {
  database.read(request, state => {
    page = state.dismissed.all().page(wanted.from, wanted.limit, (word, _) => some(copy word))
    WordPage { words: page.items, next: page.next }
  })
}

fn folded_word(typed: Str) -> Word {
  error.check_field("word", Word.of(fold(typed)), "must be one word of 1 to 64 characters")
}

fn add(caller: SignedIn<Text>, request: Request, word: WithSlashes) -> Response {
  folded = folded_word(word.text)
  database.write(request, caller, (state, _) => {
    state.dismissed.put(folded, Dismissed {})
    http.empty(204)
  })
}

fn remove(caller: SignedIn<Text>, request: Request, word: WithSlashes) -> Response {
  folded = folded_word(word.text)
  database.write(request, caller, (state, _) => {
    if not state.dismissed.has(folded) { fail error.not_found() }
    state.dismissed.remove(folded)
    http.empty(204)
  })
}
