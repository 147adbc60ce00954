// These tests run the real main on a simulated machine.
import random
import server/scenarios { CommandResult, run_command, start_command }
import ./geometry { Length, max_length }
import ./model_report { model_report }
import ./model_stand { most_clear_rows }
import ./profile { HighBall, Profile, RoofEdge }
import ./samples {
  Scale, any_profile, close_steps_profile, club, club_json, club_json_with, drawn_profiles,
  gangway_profile, low_roof_profile, profiles_with_max_runs, steep_profile, varied_profile,
}

const club_report: Str = embed "../examples/club.txt"
const cases = embed "../test/cases/"

fn with_tool(scene: fn()) {
  scenarios.run(main, autostart: false, files: [("club.json", club_json)], scene)
}

fn run_on(given: Profile, with_roof_height: Bool = false) -> CommandResult {
  run_on_json(json.encode(given), with_roof_height)
}

fn run_on_json(input: Str, with_roof_height: Bool = false) -> CommandResult {
  run_command(if with_roof_height { "--roof-height -" } else { "-" }, input: input)
}

fn with_roof_at(given: Profile, height: Length) -> Profile {
  Profile { ..given, roof: given.roof.map(edge => RoofEdge { ..edge, height }) }
}

fn refusal(message: Str) -> CommandResult {
  CommandResult { exit_code: 2, stderr: "sightline: {message}\n" }
}

test "a clear stand exits with 0, from a file or from standard input" with scenarios {
  with_tool(() => {
    expect run_command("club.json") == CommandResult { stdout: club_report }
    expect run_command("-", input: club_json) == CommandResult { stdout: club_report }
  })
}

test "a blocked stand is still printed, and exits with 1" with scenarios {
  with_tool(() => {
    result = run_on(with_roof_at(club(), height: 5500))
    expect result.exit_code == 1 and result.stdout.contains("above the roof edge")
  })
}

// With the low ball below, row 8's line passes the roof's edge at 3,871 mm, but its eyes are
// 4,300 mm up.
table LowBall    | roof: Length | advice: Str                                       | exit_code: u8 {
  below_the_line | 3870         | "For a clear stand, the roof has to be raised to" | 1
  at_the_line    | 3871         | "For a clear stand, the roof has to be raised to" | 1
  below_the_eyes | 4299         | "For a clear stand, the roof has to be raised to" | 1
  at_the_eyes    | 4300         | "For this stand, the roof can be as low as"       | 0
  above_the_eyes | 6500         | "For this stand, the roof can be as low as"       | 0
}

test "with a ball below the back row's eyes, the roof height is the eyes'" with scenarios {
  low = each(LowBall.all)
  with_tool(() => {
    given = Profile { ..club(), high_ball: HighBall { into_pitch: 10_000, height: 3000 } }
    result = run_on(with_roof_at(given, low.roof), with_roof_height: true)
    expect result.stdout.contains(
      "\n\n{low.advice} 4300 mm.\nThat leaves only 1200 mm above the back row's floor.\n\n"
    )
    expect result.exit_code == low.exit_code
  })
}

test "--roof-height is in the help, takes no value, and may follow the profile" with scenarios {
  with_tool(() => {
    expect run_command("--help").stdout.contains("--roof-height  also say how high the roof")
    expect run_command("--roof-height=6000 club.json").exit_code == 2
    expect run_command("club.json --roof-height") == run_command("--roof-height club.json")
  })
}

// Each has its profile and its whole output in test/cases/.
table Case                       | with_roof_height: Bool | exit_code: u8 {
  gangway                        | false                  | 0
  three_runs                     | false                  | 0
  gangway_in_one_run             | false                  | 0
  no_rows_in_a_run               | false                  | 0
  tie_on_floors                  | false                  | 0
  tie_on_runs                    | false                  | 0
  gangway_too_low                | false                  | 1
  blocked_by_roof                | false                  | 1
  blocked_at_front               | false                  | 1
  blocked_by_two_railings        | false                  | 1

  // The front row is a deep platform, 1,500 mm up. Its line to the touchline is only 1,358 mm up at
  // the platform's front edge, and row 2's is 1,466 mm up even on the tallest step.
  blocked_by_own_floor           | false                  | 1

  // Row 8's lines both slope down from its eyes, and are under the roof by the time they reach its
  // edge. But its eyes are 4,300 mm up, and the roof is at 3,900 mm.
  eyes_above_roof                | false                  | 1

  no_roof                        | true                   | 0
  roof_behind_eyes               | true                   | 0
  roof_at_back_edge              | true                   | 0
  roof_to_spare                  | true                   | 0
  roof_just_right                | true                   | 0
  roof_at_whole_mm               | true                   | 0
  roof_with_runs                 | true                   | 0
  roof_with_low_headroom         | true                   | 0
  roof_with_just_enough_headroom | true                   | 0
  roof_too_low                   | true                   | 1
  roof_below_two_rows_eyes       | true                   | 1
  roof_over_blocked_row          | true                   | 1
  roof_for_taller_steps          | true                   | 1
  roof_for_lower_steps           | true                   | 1
  roof_cannot_help               | true                   | 1
  roof_beyond_1000_km            | true                   | 1
  blocked_by_everything          | true                   | 1
}

fn case_file(name: Str) -> Text {
  file = cases.first_where(found => found.0 == name) else panic("there's no {name}")
  file.1.utf8_lossy()
}

test "the worked cases give their exact output" with scenarios {
  worked = each(Case.all)
  with_tool(() => {
    expect run_on_json(case_file("{worked.name}.json"), worked.with_roof_height)
      == CommandResult { exit_code: worked.exit_code, stdout: case_file("{worked.name}.txt") }
  })
}

fn with_single_spaces(text: Str) -> Text {
  text.lines().map(line => "{line.words().list().join(" ")}\n").join("")
}

fn report_in(output: Str) -> Text {
  (_, some(words)) = output.cut_text(" mm tall.\n\n") else panic("no key in {output}")
  with_single_spaces(words)
}

fn without_roof_advice(output: Str) -> Text {
  paragraphs = output.split_text("\n\n").filter(text => {
    not text.starts_with("For this stand, the roof ")
      and not text.starts_with("For a clear stand, the roof ")
      and text != "No row is under a roof."
  })

  paragraphs.join("\n\n")
}

fn expect_model_output(given: Profile) {
  result = run_on(given)
  (picture, _) = result.stdout.cut('^')
  expect report_in(result.stdout) == model_report(given)

  asked = run_on(given, with_roof_height: true)
  expect report_in(asked.stdout) == model_report(given, with_roof_height: true)
  expect CommandResult { ..asked, stdout: without_roof_advice(asked.stdout) } == result

  most_clear = most_clear_rows(given)
  is_solvable = most_clear == given.row_depths.size
  expect result.exit_code == (if is_solvable { 0 } else { 1 }) and result.stderr == ""
  expect picture.contains("X") == not is_solvable
  expect result.stdout.contains("sight lines of row {min(most_clear + 1, given.row_depths.size)}\n")
}

fn expect_model_outputs(profiles: [Profile]) {
  with_tool(() => {
    for given in profiles { expect_model_output(given) }
  })
}

test "the output agrees with the model on stands of varied shapes" (seed: u64) with scenarios {
  expect_model_outputs(drawn_profiles(seed, 5, varied_profile))
}

test "the output agrees with the model where floors get in the way" (seed: u64) with scenarios {
  expect_model_outputs(drawn_profiles(seed, 2, steep_profile))
}

test "the output agrees with the model where the roof is near the eyes" (seed: u64) with scenarios {
  expect_model_outputs(drawn_profiles(seed, 2, low_roof_profile))
}

test "the output agrees with the model where rows have their own steps" (seed: u64) with scenarios {
  expect_model_outputs(drawn_profiles(seed, 3, gangway_profile))
}

test "the output agrees with the model under a limit on runs" (seed: u64) with scenarios {
  expect_model_outputs(profiles_with_max_runs(seed, 1))
}

// Does as a club would, and runs again with the height that it's told to build to.
fn follow_roof_advice(given: Profile) {
  output = run_on(given, with_roof_height: true).stdout
  (_, some(advice)) = output.cut_text(" stand, the roof ") else return
  if advice.contains("No roof height clears every row") {
    expect run_on(with_roof_at(given, max_length)).exit_code == 1
    return
  }

  height = advice.words().filter_map(word => word.to_int())[0]
  expect run_on(with_roof_at(given, height)).exit_code == 0
  expect run_on(with_roof_at(given, height - 1)).exit_code == 1
}

test "a roof height that comes with no warning is the lowest that clears every row" (seed: u64)
    with scenarios {
  with_tool(() => {
    var rng = random.new(seed)
    for scale in Scale.all {
      low_roof = RoofEdge { distance: rng.below(60), height: rng.below(50) }
      low_roofed = Profile { ..close_steps_profile(edit rng), roof: low_roof }
      for given in [any_profile(edit rng, scale), low_roofed] {
        follow_roof_advice(given)
        follow_roof_advice(Profile { ..given, max_runs: 1 + rng.below(3) })
      }
    }
  })
}

test "a profile that can't be used exits with 2, and says why" with scenarios {
  with_tool(() => {
    expect run_command("x") == refusal(`"x": no such file or folder`)
    expect run_command("--roof-height x") == run_command("x")
    expect run_on_json(
      club_json_with(`"distance": 4500, "height": 6500`, `"distance": 4500, "height": -1`)
    ) == refusal(`"roof.height": must be 0 to 1000000000`)
  })
}

test "a misspelled name is refused, and the right one is suggested" with scenarios {
  with_tool(() => {
    expect run_on_json(club_json_with(`"roof"`, `"rooof"`))
      == refusal(`line 13: rooof isn't allowed here. Did you mean roof?`)
  })
}

test "an invisible name is refused as a blank one is" with scenarios {
  name = each(" ", `\u00ad`)
  with_tool(() => {
    expect run_on_json(club_json_with("hoarding", name))
      == refusal(`"railings[0].name": must be one line of printable text`)
  })
}

test "a stand that's too large, or has a row that's too shallow, is explained" with scenarios {
  with_tool(() => {
    expect run_on(Profile { ..club(), front: 999_999_999 })
      == refusal("the rows end more than 1,000,000,000 mm from the touchline")
    expect run_on(Profile { ..club(), steps: [250, 300, 350, 400, 450, 999_999_999] })
      == refusal("the tallest step times the number of rows is more than 1,000,000,000 mm")
    expect run_on(Profile { ..club(), row_depths: [800, 800, 800, 800, 150, 800, 800, 800] })
      == refusal("row 5 has to be deeper than eye_from_back")
  })
}

// The club's stand has eight rows, and its front is 5,000 mm from the touchline.
table MisplacedRailing | before: Str                    | after: Str                     | message: Str {
  beyond               | `"gangway rail", "row": 5`     | `"gangway rail", "row": 9`     | `railing "gangway rail" is on a row that the stand doesn't have`
  unplaced             | `"gangway rail", "row": 5`     | `"gangway rail"`               | `railing "gangway rail" needs a distance or a row, but not both`
  buried               | `"hoarding", "distance": 3500` | `"hoarding", "distance": 5001` | `railing "hoarding" is behind the stand's front, so give its row`
}

test "a railing with no clear place is refused by name" with scenarios {
  mistake = each(MisplacedRailing.all)
  with_tool(() => {
    expect run_on_json(club_json_with(mistake.before, mistake.after)) == refusal(mistake.message)
  })
}

// The back row's eyes are 11,650 mm from the touchline, and its back edge is 11,800 mm.
fn club_with_roof(distance: Length, height: Length) -> Profile {
  Profile { ..club(), roof: RoofEdge { distance, height } }
}

test "a roof that begins between the back row's eyes and the back edge is refused" with scenarios {
  given = club_with_roof(distance: each(11_651, 11_799), height: each(0, 3000, 20_000))
  with_tool(() => {
    expect run_on(given)
      == refusal("the roof's edge can't be between the back row's eyes and the stand's back edge")
  })
}

test "a roof may begin at those eyes or at the back edge" with scenarios {
  with_tool(() => {
    expect run_on(club_with_roof(distance: 11_650, height: 3000)).exit_code == 1
    expect run_on(club_with_roof(distance: 11_650, height: 4300)).exit_code == 0
    expect run_on(club_with_roof(distance: 11_800, height: 3000)).exit_code == 0
  })
}

fn club_json_plus(entry: Str) -> Text { club_json_with(`"roof"`, "{entry}, \"roof\"") }

table BadOwnSteps | entries: Str                                         | message: Str {
  front           | `{"row": 1, "steps": [300]}`                         | "own_steps can't be for row 1, which uses front_steps"
  zero            | `{"row": 0, "steps": [300]}`                         | "own_steps has row 0, which the stand doesn't have"
  beyond          | `{"row": 9, "steps": [300]}`                         | "own_steps has row 9, which the stand doesn't have"
  twice           | `{"row": 8, "steps": [1]}, {"row": 8, "steps": [1]}` | "own_steps has row 8 twice"
  empty           | `{"row": 5, "steps": []}`                            | `"own_steps[0].steps": needs at least one height`
  negative        | `{"row": 5, "steps": [-1]}`                          | `"own_steps[0].steps[0]": must be 0 to 1000000000`
  tall            | `{"row": 5, "steps": [125000001]}`                   | "in own_steps, the tallest step times the number of rows is more than 1,000,000,000 mm"
}

test "own steps that break a rule are refused by name" with scenarios {
  bad = each(BadOwnSteps.all)
  with_tool(() => {
    input = club_json_plus("\"own_steps\": [{bad.entries}]")
    expect run_on_json(input) == refusal(bad.message)
  })
}

test "the limit on runs is from 1 to 20" with scenarios {
  with_tool(() => {
    for limit in [1, 20] {
      expect run_on_json(club_json_plus("\"max_runs\": {limit}")).stderr == ""
    }

    for limit in [-1, 0, 21] {
      expect run_on_json(club_json_plus("\"max_runs\": {limit}"))
        == refusal(`"max_runs": must be 1 to 20`)
    }
  })
}

test "own steps for row 1 are refused with a limit on runs too" with scenarios {
  with_tool(() => {
    input = club_json_plus(`"own_steps": [{"row": 1, "steps": [300]}], "max_runs": 2`)
    expect run_on_json(input) == refusal(BadOwnSteps.front.message)
  })
}

test "a reader that goes away ends the tool with 141" with scenarios {
  with_tool(() => {
    process = start_command("club.json")
    process.close_output()
    expect process.wait_for_exit(1m) == 141
  })
}
