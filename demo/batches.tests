import system { FakeLog, FakeStdout }

const readme: [u8] = embed "../README.md"
const source: [u8] = embed "batches.stet"

test "README.md shows this program, and what it prints" {
  var stdout = FakeStdout.new()
  code = with Console = edit stdout, Log = FakeLog.new() { main() }
  expect code == 0

  (_, program) = source.cut_bytes("import drift")
  expect program is some(text)
    and readme.contains(concat(["import local/drift", text, "```\n```text\n", stdout.out, "```\n"]))
}
