// Who may connect. Only a launch can send depths, and only staff can read, rename or remove them.
import json
import net
import settings
import server/auth_throttle
import server/config
import ./protocol
import ./rejection { Rejection }

pub type Role = launch | staff

pub type Credentials { launches: config.Tokens, staff: config.Tokens }

// Fails unless every token can sign in, and for just one role. A message never shows a token.
pub fn Credentials.from_env() -> Credentials {
  launches = read_tokens("LAUNCH_TOKENS", "LAUNCH")
  staff = read_tokens("STAFF_TOKENS", "STAFF")
  if staff.overlaps(launches) {
    fail config.invalid(
      "STAFF_TOKENS",
      "a token is also in LAUNCH_TOKENS, so a launch could sign in as staff",
    )
  }

  Credentials { launches, staff }
}

// A token has to be one word of a line that starts with `greeting`.
fn read_tokens(variable: Literal, greeting: Str) -> config.Tokens {
  tokens = config.tokens_from_env(variable)
  value = settings.secret(variable) else panic("it was just read")
  max_size = protocol.max_command_size - "{greeting} ".size
  for token in listed_in(value.expose()) {
    if token.bytes.any(byte => byte.is_space()) {
      fail config.invalid(variable, "a token has a space in it, so it could never sign in")
    }

    if token.size > max_size {
      fail config.invalid(
        variable,
        "a token is too long to sign in, since it's over {max_size} bytes",
      )
    }
  }

  tokens
}

// A `config.Tokens` only keeps hashes, so this reads the two forms that it accepts again.
fn listed_in(value: Str) -> List<Text> {
  if json.try_decode<Map<Text, Text>>(value) is some(names) { return names.keys() }
  value.split(',').map(pair => copy pair.cut(':').1 else panic("each pair has been checked"))
}

// Checks a connection's first line, which is `LAUNCH token` or `STAFF token`.
pub fn Credentials.sign_in(self, socket: net.Conn, line: Str) -> Role {
  match line.words().list() {
    ["LAUNCH", token] => {
      verify(socket, token, @launches)
      :launch
    }
    ["STAFF", token] => {
      verify(socket, token, @staff)
      :staff
    }
    else => fail Rejection.bad
  }
}

fn verify(socket: net.Conn, token: Str, tokens: config.Tokens) {
  match auth_throttle.verify_token_text(socket, token, tokens) {
    :valid(_) => {}
    :invalid => fail Rejection.denied
    :try_later => fail Rejection.busy
  }
}
