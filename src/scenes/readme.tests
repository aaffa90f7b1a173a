// Runs README.md's example, with the roster, the tokens and the replies that it shows.
import server/scenarios { start, write_file }
import ./helpers { play, with_server }

with scenarios

const readme: [u8] = embed "../../README.md"

// Each piece of the README that comes between these two.
fn pieces(opening: Str, closing: Str) -> List<Text> {
  parts = readme.utf8_lossy().split_text(opening).map(part => copy part.cut_text(closing).0)
  copy parts[1..]
}

test "README.md's example runs as it's shown" {
  [roster] = pieces("<<'END'\n", "\nEND\n") else panic("there should be one roster")
  [tokens] = pieces("\nexport ", "\n") else panic("there should be one list of tokens")
  transcript = pieces("```text\n", "```").join("").replace("\n       ", " | ")
  expect transcript.ends_with("sam signed\n")

  with_server(() => {
    write_file("roster.json", roster)
    start([tokens])
    play(transcript)
  })
}
