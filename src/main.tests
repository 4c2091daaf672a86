// Scenes of who may call the real server.
import keys { FakeKeys }
import server/scenarios { anonymous, as_user, checkpoint, served_routes, start }
import ./steps { test_keys, with_server }

with scenarios
with Keys, keys.KeyChecks = test_keys()

test "every route needs the token" {
  with_server(() => {
    for stranger in [
      anonymous(),
      as_user("eve").with_header("authorization", "Bearer a wrong guess"),
    ] {
      for (method, pattern) in served_routes() {
        path = pattern.split('/')
          .map(part => if part.starts_with(":") { "1" } else { "{part}" })
          .join("/")
        status = stranger.call(method, path, if method == "GET" { "" } else { "\{}" }).status()
        expect status == if path == "/healthz" { 200 } else { 401 }
      }
    }

    expect served_routes().size >= 20
  })
}

test "the server doesn't start with a token that could be guessed"
    with Keys, KeyChecks =
      FakeKeys.with_keys([("DATABASE_URL", "".bytes), ("API_TOKEN", "fifteen bytes..".bytes)]) {
  with_server(autostart: false, () => {
    since = checkpoint()
    start([])
    expect since.exit_codes() == [2] and since.was_logged("API_TOKEN")
  })
}
