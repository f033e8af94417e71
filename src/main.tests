// These tests run the real main on a simulated machine.
import server/scenarios { CommandResult, run_command }

fn with_pack(pack: Str, scene: fn()) {
  scenarios.run(main, autostart: false, files: [("my.pack", pack)], scene)
}

test "a pack is read from a file or from standard input" with scenarios {
  with_pack("gather: log, sand", () => {
    expect run_command("my.pack") == CommandResult { stdout: "2 actions\n" }
    expect run_command("-", input: "gather: log") == CommandResult { stdout: "1 action\n" }
  })
}

test "a pack that can't be checked exits with 2" with scenarios {
  with_pack("\ngather log", () => {
    expect run_command("my.pack") == CommandResult {
      exit_code: 2,
      stderr: "packcheck: line 2: expected a word and a colon, as in \"gather: log\"\n",
    }

    expect run_command("other.pack") == CommandResult {
      exit_code: 2,
      stderr: "packcheck: \"other.pack\": no such file or folder\n",
    }

    expect run_command("").exit_code == 2
  })
}
