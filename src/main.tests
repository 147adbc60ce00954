// These tests run the real main on a simulated machine.
import server/scenarios { CommandResult, run_command, start_command }

const club: Str = embed "../examples/club.json"
const club_report: Str = embed "../examples/club.txt"

fn with_tool(scene: fn()) {
  scenarios.run(main, autostart: false, files: [("club.json", club)], scene)
}

fn refusal(message: Str) -> CommandResult {
  CommandResult { exit_code: 2, stderr: "sightline: {message}\n" }
}

test "a clear stand exits with 0, from a file or from standard input" with scenarios {
  with_tool(() => {
    expect run_command("club.json") == CommandResult { stdout: club_report }
    expect run_command("-", input: club) == CommandResult { stdout: club_report }
  })
}

test "a blocked stand is still printed, and exits with 1" with scenarios {
  with_tool(() => {
    result = run_command("-", input: club.replace("6500", "5500"))
    expect result.exit_code == 1 and result.stdout.contains("above the roof edge")
  })
}

test "a profile that can't be used exits with 2, and says why" with scenarios {
  with_tool(() => {
    expect run_command("x") == refusal(`"x": no such file or folder`)
    expect run_command("-", input: club.replace("6500", "-1"))
      == refusal(`"roof.height": must be 0 to 1000000000`)
    expect run_command("-", input: club.replace(`"row": 5`, `"row": 9`))
      == refusal(`railing "gangway rail" is on a row that the stand doesn't have`)
  })
}

table Mistake | before: Str | after: Str    | message: Str {
  deep        | ": 5000"    | ": 999999999" | "the rows end more than 1,000,000,000 mm from the touchline"
  tall        | "550"       | "999999999"   | "the tallest step times the number of rows is more than 1,000,000,000 mm"
  shallow     | "1200, 800" | "150, 800"    | "row 5 has to be deeper than eye_from_back"
  unplaced    | `"row": 5,` | ""            | `railing "gangway rail" needs a distance or a row, but not both`
  buried      | "3500"      | "5001"        | `railing "hoarding" is behind the stand's front, so give its row`
}

test "measurements that don't fit together are explained" with scenarios {
  mistake = each(Mistake.all)
  with_tool(() => {
    input = club.replace(mistake.before, mistake.after)
    expect run_command("-", input: input) == refusal(mistake.message)
  })
}

test "a reader that goes away ends the tool with 141" with scenarios {
  with_tool(() => {
    process = start_command("club.json")
    process.close_output()
    expect process.wait_for_exit(1m) == 141
  })
}
