import system { FakeLog, FakeStdout }
import ./batches
import ./renamed_country
import ./server_errors

const readme: [u8] = embed "../README.md"

type Example = renamed_country | server_errors | batches

const renamed_country_source: [u8] = embed "renamed_country.stet"
const server_errors_source: [u8] = embed "server_errors.stet"
const batches_source: [u8] = embed "batches.stet"

test "README.md shows each example, and what it prints" {
  var stdout = FakeStdout.new()
  (source, code) = with Console = edit stdout, Log = FakeLog.new() {
    match each(Example.all) {
      :renamed_country => (renamed_country_source, renamed_country.main())
      :server_errors => (server_errors_source, server_errors.main())
      :batches => (batches_source, batches.main())
    }
  }

  expect code == 0

  (_, program) = source.cut_bytes("import drift")
  expect program is some(text)
    and readme.contains(concat(["import local/drift", text, "```\n```text\n", stdout.out, "```\n"]))
}
