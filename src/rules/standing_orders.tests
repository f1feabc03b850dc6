// The standing orders are baked in full, or there's no mix at all.
import server/scenarios { CommandResult, run_command }
import ../main { with_tool }
import ../sample_files { corner }

test "standing orders that overfill the oven exit with 1" with scenarios {
  fields = each(`"standing_order": 7`, `"standing_order": 7, "max_trays": 1`)
  with_tool(() => {
    expect run_command("", input: corner.replace(`"standing_order": 1`, fields)) == CommandResult {
      exit_code: 1,
      stderr: "trays: the standing orders need an oven_space of 4, but it's 3\n",
    }
  })
}

test "a standing order that needs more than its max_trays exits with 1" with scenarios {
  (fields, needed, limit) = each(
    (`"standing_order": 1, "max_trays": 0`, "1 tray", 0),
    (`"standing_order": 3, "max_trays": 1`, "2 trays", 1),
  )
  reason = "the standing order for \"roll\" needs {needed}, but products[1].max_trays is {limit}"
  with_tool(() => {
    expect run_command("", input: corner.replace(`"standing_order": 1`, fields))
      == CommandResult { exit_code: 1, stderr: "trays: {reason}\n" }
  })
}
