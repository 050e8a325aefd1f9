// A report is saved whole or not at all, and never over another.
import server/scenarios { check_all_or_nothing, check_concurrent, read_file, run_command }
import ../main { command, refusal, with_tool }

test "an earlier report is never overwritten" with scenarios {
  with_tool(() => {
    expect run_command(command).exit_code == 0
    first = read_file("report/sellers.csv")
    expect run_command("{command} --window 7")
      == refusal(3, "can't save the report in report: it already exists")
    expect read_file("report/sellers.csv") == first
  })
}

test "whatever fails, the report is saved whole or not at all" with scenarios {
  with_tool(() => check_all_or_nothing(command))
}

test "two runs into one folder don't mix their reports" with scenarios {
  with_tool(() => check_concurrent(command, "{command} --window 7", busy: ["in progress"]))
}
