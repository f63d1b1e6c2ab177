// The command line. The tests of each table and rule, worked by hand, are in command/.
import csv
import server/scenarios { CommandResult, run_command }
import ./small_study {
  SheetRows, SmallStudy, in_batches, infections, refusal, respiratory, tuberculosis,
}

test "a mistake in `was` stops the tables that read it, and no others" with scenarios {
  (study, message) = each(
    (
      SmallStudy { ..respiratory, new_list: respiratory.new_list.replace("R2;R3", "R2;R9") },
      "line 4: \"R9\" isn't in the list of causes",
    ),
    (
      SmallStudy {
        ..respiratory,
        new_list_header: "code,title,parent,was,was",
        new_list: "J1,,,,\nJ2,,,,\nF,,,,\nA,,,,\n",
      },
      "line 1: {csv.ErrorKind.duplicate_column.message()}",
    ),
  )

  study.run(() => {
    for section in ["flows", "restated", "jumps", "margins"] {
      expect run_command("s --only {section}") == refusal("new-list.csv, {message}")
    }

    for section in ["unpaired", "support"] {
      expect run_command("s --only {section}").exit_code == 0
    }
  })
}

test "only the jumps and margins need a `was` column, and without one no pair stayed"
    with scenarios {
  study = SmallStudy { ..respiratory, new_list_header: "code,title,parent,note" }

  study.run(() => {
    rows = csv.rows(run_command("s --min-pairs 3 --only flows --csv").stdout, ',')
    expect rows.map(cells => cells[7]) == ["stayed", "0", "0", "0", "0", "0"]
    expect run_command("s --only restated").exit_code == 0
    expect run_command(each("s", "s --only jumps", "s --only margins"))
      == refusal("new-list.csv, line 1: there's no column called \"was\"")
  })
}

test "with no table named, all six are printed" with scenarios {
  respiratory.run(() => {
    tables = ["unpaired", "support", "flows", "restated", "jumps", "margins"]
    expected = tables.map(name => run_command("s --min-pairs 3 --only {name}").stdout).join("\n")
    expect run_command("s --min-pairs 3") == CommandResult { stdout: expected }
  })
}

test "a mistake is named with its file and line, and nothing is printed" with scenarios {
  study = SmallStudy {
    ..respiratory,
    sheets: SheetRows { ..respiratory.sheets, new_team: "1,J1\n2,R1\n" },
  }

  study.run(() => {
    expect run_command("t") == refusal("t/old-list.csv: no such file or folder")
    expect run_command("s") == refusal("new-sheets.csv, line 3: \"R1\" isn't in the list of causes")
  })
}

test "a wrong command line exits with 2" with scenarios {
  respiratory.run(() => {
    expect run_command(each("", "s --csv", "s --only everything", "s --min-pairs 0")).exit_code == 2
  })
}

test "without a `was` column, every pooled category takes the plain mix" with scenarios {
  study = SmallStudy {
    ..infections,
    new_list_header: "code,title,parent",
    new_list: "A,Infections,\nA15,Tuberculosis,A\nA41,Sepsis,A\n",
  }

  study.run(() => {
    expect run_command("s --only restated --csv --min-pairs 5").stdout == """
      new,title,1998
      A15,Tuberculosis,44
      A41,Sepsis,66
      "","(unsupported)","0"

      """
  })
}

test "a mistake in `was` stops `support` only if strays are left out" with scenarios {
  study = SmallStudy { ..respiratory, new_list: respiratory.new_list + "\nB,Other,,Q\n" }

  study.run(() => {
    expect run_command("s --only unpaired --min-flow 2").exit_code == 0
    expect run_command("s --only support --min-flow 1").exit_code == 0
    expect run_command("s --only support --min-flow 2")
      == refusal("new-list.csv, line 7: \"Q\" isn't in the list of causes")
  })
}

// The counts have a column for their source, which the program ignores.
const sourced = SmallStudy {
  old_list: "TB,Tuberculosis,\nPNE,Pneumonia,\nBRO,Bronchitis,\n",
  new_list: "T,Tuberculosis,,TB\nP,Pneumonia,,PNE\nB,Bronchitis,,BRO\n",
  sheets: in_batches([("TB", "T", 5), ("PNE", "P", 5), ("BRO", "B", 5)]),
  old_counts_header: "year,cause,deaths,source",
}

test "ditto marks stop the run, and don't swallow a row" with scenarios {
  rows = "1998,TB,598,yearbook\n1998,PNE,8251,\"\n1998,BRO,4475,\"\n"
  SmallStudy { ..sourced, old_counts: rows }.run(() => {
    expect run_command("s --only restated --csv --min-pairs 5") == refusal(
      "old-counts.csv, line 3: a quote that looks like a ditto mark would join this row to the next"
    )
  })
}

test "other quoted cells are read, even if they span lines" with scenarios {
  rows = "1998,TB,598,\"yearbook,\ntable 4\"\n1998,PNE,8251,\"\"\"\"\n1998,BRO,4475,\",\"\n"
  SmallStudy { ..sourced, old_counts: rows }.run(() => {
    expect run_command("s --only restated --csv --min-pairs 5").stdout == """
      new,title,1998
      T,Tuberculosis,598
      P,Pneumonia,8251
      B,Bronchitis,4475
      "","(unsupported)","0"

      """
  })
}

test "`support` is printed in full if it doesn't read the `was` that has a mistake" with scenarios {
  study = SmallStudy { ..tuberculosis, new_list: "T,Tuberculosis,,TBX\n" }
  study.run(() => {
    outcome = run_command("s --only support --csv --min-pairs 5")
    expect outcome.exit_code == 0
    expect outcome.stdout == "old,title,pairs,support,pool,pool pairs\nTB,Tuberculosis,5,own,TB,5\n"
    expect run_command("s --only support --csv --min-pairs 5 --min-flow 2")
      == refusal("new-list.csv, line 2: \"TBX\" isn't in the list of causes")
  })
}

test "a missing `was` column is named only once a table needs it" with scenarios {
  study = SmallStudy {
    ..tuberculosis,
    new_list_header: "code,title,parent",
    new_list: "T,Tuberculosis,\n",
    old_counts: "1998,TB,10\n1998,HEP,4\n",
  }

  study.run(() => {
    // `restated` comes before `jumps`, and reads the counts.
    expect run_command("s --min-pairs 5")
      == refusal("old-counts.csv, line 3: \"HEP\" isn't in the list of causes")
    expect run_command("s --only jumps --min-pairs 5")
      == refusal("new-list.csv, line 1: there's no column called \"was\"")
  })
}

test "without `was`, a header is judged by its likeliest separator" with scenarios {
  study = SmallStudy {
    ..tuberculosis,
    new_list_header: "code;title;parent;a,b,c,d,e",
    new_list: "T;Tuberculosis;;1,2,3,4,5\n",
  }

  study.run(() => {
    expect run_command("s --only restated").exit_code == 0
    expect run_command("s --only jumps")
      == refusal("new-list.csv, line 1: there's no column called \"code\"")
  })
}
