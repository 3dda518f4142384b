// Who is calling. Each role may also do all that the lower ones may.
import settings
import server/auth
import server/config
import server/http
import server/verbs

pub const feed_role = 1
pub const editor_role = 2
pub const publisher_role = 3

// Keeps the cities and hotels up to date.
pub type Feed = verbs.HasRole<Text, feed_role>

// Drafts filters and templates, and sees previews.
pub type Editor = verbs.HasRole<Text, editor_role>

// Sets the policy and makes releases.
pub type Publisher = verbs.HasRole<Text, publisher_role>

pub type Tokens { feeds: config.Tokens, editors: config.Tokens, publishers: config.Tokens }

// Only publishers are required, since they can do everything.
pub fn tokens_from_env() -> Tokens {
  Tokens {
    feeds: if settings.has("FEED_TOKENS") {
      config.tokens_from_env("FEED_TOKENS")
    } else {
      config.empty_tokens()
    },
    editors: if settings.has("EDITOR_TOKENS") {
      config.tokens_from_env("EDITOR_TOKENS")
    } else {
      config.empty_tokens()
    },
    publishers: config.tokens_from_env("PUBLISHER_TOKENS"),
  }
}

// A token that's listed twice gets the lower role.
pub fn sign_in(tokens: Tokens, request: http.SignInRequest) -> auth.SignIn<Text> {
  if auth.verify_token(request.bearer(), tokens.feeds) is some(feed) {
    return auth.by_proof(feed, feed_role)
  }

  if auth.verify_token(request.bearer(), tokens.editors) is some(editor) {
    return auth.by_proof(editor, editor_role)
  }

  auth.by_proof(auth.verify_token(request.bearer(), tokens.publishers), publisher_role)
}
