// README.md's first example runs as it's shown there.
import server/scenarios { run_command, write_file }
import ./main { files, with_register }

const readme: [u8] = embed "../README.md"
const cousins_register: [u8] = embed "../example/cousins.json"

// The register, its schedule, the entry for the request and the entry for the answer come first.
fn code_blocks() -> List<Text> {
  readme.utf8_lossy()
    .split_text("```")
    .chunks(2)
    .filter_map(two => { "{try (try two.get(1)).cut('\n').1}" })
}

fn register_with(members: Str) -> Text { "\{{members}{cousins_register.utf8_lossy()[1..]}" }

test "README.md's example is scheduled, sent for and then ready" with scenarios {
  [shown, scheduled, sent, granted, ..] = code_blocks() else panic("README.md has its example")
  expect shown.bytes == cousins_register
  with_register(cousins_register, () => {
    expect run_command("{files} --today 2027-01-09 schedule").stdout == scheduled

    write_file("register.json", register_with(sent))
    waiting = run_command("{files} --today 2027-01-10 schedule").stdout
    expect waiting.contains("Sent on 2027-01-09, and due by 2027-03-10.")
    expect waiting.contains("REQUESTS TO Prelature of the Upper River (0)")

    write_file("register.json", register_with(sent + granted))
    expect run_command("{files} --today 2027-02-20 check").stdout.starts_with("READY (1)")
  })
}
