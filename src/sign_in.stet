// Decides who may use the server. Any client that's let in may use every recipe.
import json { Json }
import net
import settings
import server/auth_throttle
import server/config
import server/listener
import ./refusal { Refusal }

const max_line_size = 4_096
const time_to_sign_in = 10s

data Credentials { token: Text }
type Greeting = | auth(Credentials)
Greeting is Json { tag = :member("op") }

// Returns the tokens that clients sign in with, or none if they don't have to.
pub fn read_tokens(address: net.Address) -> config.Tokens? {
  if settings.has("TOKENS") { return config.tokens_from_env("TOKENS") }
  if not net.is_loopback(address.host.text()) {
    fail config.exit_error(2, "set TOKENS to listen where other machines can connect")
  }

  none
}

// Reads a connection's first line, which has to give one of the tokens.
pub fn check_first_line(edit connection: listener.Connection, tokens: config.Tokens) {
  usual_timeout = replace(edit connection.idle_timeout, time_to_sign_in)
  connection.mark_idle()
  line = connection.read_line(max_line_size)
  connection.idle_timeout = usual_timeout

  :auth(credentials) = json.decode_strict<Greeting>(line) catch _ {
    fail Refusal(:denied, "the first request must be auth")
  }

  match auth_throttle.verify_token_text(connection.socket, credentials.token, tokens) {
    :valid(_) => {}
    :invalid => fail Refusal(:denied, "the token isn't valid")
    :try_later => fail Refusal(:denied, "there have been too many wrong tokens, so try later")
  }
}
