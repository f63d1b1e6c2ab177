// The command line. The tests of each table and rule, worked by hand, are in command/.
import server/scenarios { CommandResult, run_command }
import ./small_study { respiratory }

test "with no table named, all six are printed" with scenarios {
  respiratory.run(() => {
    tables = ["unpaired", "support", "flows", "restated", "jumps", "margins"]
    expected = tables.map(name => run_command("s --min-pairs 3 --only {name}").stdout).join("\n")
    expect run_command("s --min-pairs 3") == CommandResult { stdout: expected }
  })
}

test "a wrong command line exits with 2" with scenarios {
  respiratory.run(() => {
    expect run_command(each("", "s --csv", "s --only everything", "s --min-pairs 0")).exit_code == 2
  })
}
