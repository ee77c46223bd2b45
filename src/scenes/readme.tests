// Keeps README.md's first example true.
import server/scenarios
import ../main { with_server }
import ./helpers { send }

with scenarios

const readme: [u8] = embed "../../README.md"

test "the example runs as shown, from an empty data folder" {
  text = readme.utf8_lossy()
  section = text.split_text("\n## ").first_where(it => it.starts_with("An example\n"))
    else panic("README.md has an example")
  shown = section.lines().filter_map(line => line.strip_prefix("    "))
  expect shown.has("> COMMIT PREVIEWED")
  with_server(() => {
    requests = shown.filter_map(line => line.strip_prefix("> "))
    transcript = requests.map(request => "> {request}\n{send("newcomer", request)}")
    expect transcript.join("\n") == shown.join("\n")
  })
}
