// Who may call what. Each kind of token works only on its own group of routes.
import server/auth
import server/config
import server/http

pub type Tokens { editors: config.Tokens, site: config.Tokens }

pub fn Tokens.from_settings() -> Tokens {
  Tokens {
    editors: config.tokens_from_env("EDITOR_TOKENS"),
    site: config.tokens_from_env("SITE_TOKENS"),
  }
}

pub fn Tokens.sign_in(self, request: http.SignInRequest) -> auth.SignIn<Text> {
  as_site = auth.by_token(request.bearer(), @site)
  if as_site is :known(_) { return auth.restrict_to_routes_of_kind("site", as_site) }
  auth.restrict_to_routes_of_kind("editor", auth.by_token(request.bearer(), @editors))
}

pub fn editors_only() -> http.Options { http.Options { caller_kinds: ["editor"] } }
pub fn site_only() -> http.Options { http.Options { caller_kinds: ["site"] } }
