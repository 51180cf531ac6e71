// Who may call. The dictionary's site can only post events and read the redirects, and editors can
// use every route.
import server/auth
import server/config
import server/http

const site_role = 0
pub const editor_role = 1

pub type Editor = http.Staff<Text>

pub type Tokens { sites: config.Tokens, editors: config.Tokens }

pub fn Tokens.from_env() -> Tokens {
  Tokens {
    sites: config.tokens_from_env("SITE_TOKENS"),
    editors: config.tokens_from_env("EDITOR_TOKENS"),
  }
}

// Sites come first, so a token that's on both lists by mistake gets the lesser role.
pub fn Tokens.sign_in(self, request: http.SignInRequest) -> auth.SignIn<Text> {
  // Only an editor's token gives an editor's role, and only a listed token signs anyone in.
  claim if result is :known(caller) {
    any auth.verify_token(given, list) returned some(_) {
      given == request.bearer()
        and identical(list, if caller.role >= editor_role { @editors } else { @sites })
    }
  }

  if auth.verify_token(request.bearer(), @sites) is some(site) {
    return auth.by_proof(site, site_role)
  }

  auth.by_proof(auth.verify_token(request.bearer(), @editors), editor_role)
}
