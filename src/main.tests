// Which settings the server starts with. The scenes of a running server are in scenes/.
import server/scenarios { start_command }
import ./scenes/helpers { send, with_server }

with scenarios

const token_a = "0123456789abcdef0123456789abcdef"
const token_b = "fedcba9876543210fedcba9876543210"

// Starts the server. Returns what it logged if it refused its settings.
fn try_to_start() -> Text? {
  server = start_command("--listen 127.0.0.1:8090")
  code = try server.wait_for_exit(1s)
  expect code == 2 and server.stdout() == ""
  server.stderr()
}

test "the server doesn't start with a token that's shared, too long or has a space" {
  (long, spaced) = (token_a.repeat(8), "{token_a} x")
  (launches, staff, problem) = each(
    (
      "petrel:{token_a}",
      "ann:{token_b},bob:{token_a}",
      "STAFF_TOKENS: a token is also in LAUNCH_TOKENS",
    ),
    ("petrel:{long}", "ann:{token_b}", "LAUNCH_TOKENS: a token is too long"),
    ("petrel:{token_b}", "ann:{long}", "STAFF_TOKENS: a token is too long"),
    ("petrel:{spaced}", "ann:{token_b}", "LAUNCH_TOKENS: a token has a space"),
    ("petrel:{token_b}", "ann:{spaced}", "STAFF_TOKENS: a token has a space"),
  )
  with_server(launches, staff, autostart: false, () => {
    refusal = try_to_start()
    expect refusal is some(message) and message.contains(problem)
    expect refusal is some(message)
      and not message.contains(token_a)
      and not message.contains(token_b)
  })
}

test "the server starts with separate tokens, and a launch's isn't staff's" {
  with_server("petrel:{token_a}", "ann:{token_b}", autostart: false, () => {
    expect try_to_start() is none and send("petrel", "STAFF {token_a}") == "ERR denied"
  })
}

type TokenSize = Int where 0 <= it < 8
type TokenMark = Int where 0 <= it < 8

data Token { is_staff: Bool, size: TokenSize, mark: TokenMark }

// Its size in bytes is either ordinary, or close to what fits in a line.
fn Token.text(self) -> Text {
  start = "{token_a}{["a", "b", "c", "d", "e", ":", "é", " "][@mark]}"
  start + "x".repeat([40, 40, 40, 41, 248, 249, 250, 251][@size] - start.size)
}

fn Token.greeting(self, is_staff: Bool) -> Text {
  "{if is_staff { "STAFF" } else { "LAUNCH" }} {@text()}"
}

// The library that reads a variable also takes a JSON object, from each token to its name.
fn variable_of(tokens: [Token], is_json: Bool) -> Text {
  if is_json or tokens.is_empty() {
    return "\{{tokens.map(it => "\"{it.text()}\": \"ann\"").join(", ")}}"
  }

  tokens.map(it => "ann:{it.text()}").join(",")
}

test "the server starts just when each token signs in, and only for its own role" (
  tokens: [Token; 3],
  is_json: Bool,
) {
  launches = variable_of(tokens.filter(it => not it.is_staff), is_json)
  staff = variable_of(tokens.filter(it => it.is_staff), is_json)
  with_server(launches, staff, autostart: false, () => {
    if try_to_start() is some(message) {
      expect message.contains("_TOKENS") and not message.contains(token_a)
      expect Set.of(tokens.map(it => it.text())).size < tokens.size
        or tokens.any(it => it.text().has(' ') or it.greeting(it.is_staff).size > 256)
      return
    }

    for i, token in tokens {
      expect send("own-{i}", token.greeting(token.is_staff)) == "OK"
      other = token.greeting(not token.is_staff)
      expect send("other-{i}", other) == if other.size > 256 { "ERR bad" } else { "ERR denied" }
    }
  })
}
