// These tests run the real main on a simulated machine.
import server/scenarios { CommandResult, run_command }

fn with_tool(scene: fn()) {
  scenarios.run(main, autostart: false, files: [("in", "sauce, pasta*2\n\nmilk\n")], scene)
}

fn refusal(exit_code: Int, message: Str) -> CommandResult {
  CommandResult { exit_code, stderr: "baskets: {message}\n" }
}

test "baskets are printed in the standard order" with scenarios {
  with_tool(() => {
    expect run_command("tidy in") == CommandResult { stdout: "pasta*2, sauce\n\nmilk\n" }
  })
}

test "bad input exits with 1, and a missing file with 2" with scenarios {
  with_tool(() => {
    expect run_command("tidy -", input: "a\n,") == refusal(1, "line 2: an item has no name")
    expect run_command("tidy x") == refusal(2, "\"x\": no such file or folder")
  })
}

test "generate prints as many baskets as were asked for" with scenarios {
  with_tool(() => {
    expect run_command("generate 0") == CommandResult {}
    expect run_command("generate 7 --products 100 --seed 3").stdout.lines().size == 7
    expect run_command("generate 7 --products 99").exit_code == 2
  })
}
