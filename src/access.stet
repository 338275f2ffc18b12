// Who may connect. Only a launch can send depths, and only staff can read, rename or remove them.
import net
import server/auth_throttle
import server/config
import ./rejection { Rejection }

pub type Role = launch | staff

pub type Credentials { launches: config.Tokens, staff: config.Tokens }

pub fn Credentials.from_env() -> Credentials {
  Credentials {
    launches: config.tokens_from_env("LAUNCH_TOKENS"),
    staff: config.tokens_from_env("STAFF_TOKENS"),
  }
}

// Checks a connection's first line, which is `LAUNCH token` or `STAFF token`.
pub fn Credentials.sign_in(self, socket: net.Conn, line: Str) -> Role {
  match line.words().list() {
    ["LAUNCH", token] => {
      verify(socket, token, @launches)
      :launch
    }
    ["STAFF", token] => {
      verify(socket, token, @staff)
      :staff
    }
    else => fail Rejection.bad
  }
}

fn verify(socket: net.Conn, token: Str, tokens: config.Tokens) {
  match auth_throttle.verify_token_text(socket, token, tokens) {
    :valid(_) => {}
    :invalid => fail Rejection.denied
    :try_later => fail Rejection.busy
  }
}
