// Plays README.md's example as it's printed there.
import server/scenarios
import ../main
import ./helpers { send }

with scenarios

const readme: [u8] = embed "../../README.md"

test "the README's example runs as shown" {
  indented = readme.utf8_lossy().lines().filter_map(line => line.strip_prefix("    "))
  tokens = indented[0].strip_prefix("export ") else panic("the example begins with its tokens")
  exchanges = indented.join("\n").split_text("\n> ").list()[1..]
  expect exchanges.size > 10

  scenarios.run(main.main, settings: ["--listen", "127.0.0.1:8090", "{tokens}"], () => {
    var connection = 0
    for exchange in exchanges {
      (request, reply) = exchange.cut('\n')
      if request.starts_with("LOGIN") { connection += 1 }
      expect send("terminal-{connection}", request) == reply
    }
  })
}
