// Who may call what. Each kind of token works only on its own group of routes.
import server/auth
import server/config
import server/http

// The store's rules go by these, so they hold even for a route that's put in the wrong group.
// Neither outranks the other, and a job or a public route has 0.
pub const site_role = 1
pub const editor_role = 2

pub type Tokens { editors: config.Tokens, site: config.Tokens }

pub fn Tokens.from_settings() -> Tokens {
  Tokens {
    editors: config.tokens_from_env("EDITOR_TOKENS"),
    site: config.tokens_from_env("SITE_TOKENS"),
  }
}

pub fn Tokens.sign_in(self, request: http.SignInRequest) -> auth.SignIn<Text> {
  as_site = auth.by_proof(auth.verify_token(request.bearer(), @site), site_role)
  if as_site is :known(_) { return auth.restrict_to_routes_of_kind("site", as_site) }
  as_editor = auth.by_proof(auth.verify_token(request.bearer(), @editors), editor_role)
  auth.restrict_to_routes_of_kind("editor", as_editor)
}

pub fn editors_only() -> http.Options { http.Options { caller_kinds: ["editor"] } }
pub fn site_only() -> http.Options { http.Options { caller_kinds: ["site"] } }
