// What each table does if the column `was` is missing, or has a mistake in it.
import csv
import server/scenarios { run_command }
import ../small_study { SmallStudy, infections, refusal, respiratory, tuberculosis }

test "only the jumps and margins need a `was` column, and without one no pair stayed"
    with scenarios {
  study = SmallStudy { ..respiratory, new_list_header: "code,title,parent,note" }

  study.run(() => {
    rows = csv.rows(run_command("s --min-pairs 3 --only flows --csv").stdout, ',')
    expect rows.map(cells => cells[7]) == ["stayed", "0", "0", "0", "0", "0"]
    expect run_command("s --only restated").exit_code == 0
    expect run_command(each("s", "s --only jumps", "s --only margins"))
      == refusal("new-list.csv, line 1: there's no column called \"was\"")
  })
}

test "without a `was` column, every pooled category takes the plain mix" with scenarios {
  study = SmallStudy {
    ..infections,
    new_list_header: "code,title,parent",
    new_list: "A,Infections,\nA15,Tuberculosis,A\nA41,Sepsis,A\n",
  }

  study.run(() => {
    expect run_command("s --only restated --csv --min-pairs 5").stdout == """
      new,title,1998
      A15,Tuberculosis,44
      A41,Sepsis,66
      "","(unsupported)","0"

      """
  })
}

test "a missing `was` column is named only once a table needs it" with scenarios {
  study = SmallStudy {
    ..tuberculosis,
    new_list_header: "code,title,parent",
    new_list: "T,Tuberculosis,\n",
    old_counts: "1998,TB,10\n1998,HEP,4\n",
  }

  study.run(() => {
    // `restated` comes before `jumps`, and reads the counts.
    expect run_command("s --min-pairs 5")
      == refusal("old-counts.csv, line 3: \"HEP\" isn't in the list of causes")
    expect run_command("s --only jumps --min-pairs 5")
      == refusal("new-list.csv, line 1: there's no column called \"was\"")
  })
}

test "without `was`, a header is judged by its likeliest separator" with scenarios {
  study = SmallStudy {
    ..tuberculosis,
    new_list_header: "code;title;parent;a,b,c,d,e",
    new_list: "T;Tuberculosis;;1,2,3,4,5\n",
  }

  study.run(() => {
    expect run_command("s --only restated").exit_code == 0
    expect run_command("s --only jumps")
      == refusal("new-list.csv, line 1: there's no column called \"code\"")
  })
}

test "a mistake in `was` stops the tables that read it, and no others" with scenarios {
  (study, message) = each(
    (
      SmallStudy { ..respiratory, new_list: respiratory.new_list.replace("R2;R3", "R2;R9") },
      "line 4: \"R9\" isn't in the list of causes",
    ),
    (
      SmallStudy {
        ..respiratory,
        new_list_header: "code,title,parent,was,was",
        new_list: "J1,,,,\nJ2,,,,\nF,,,,\nA,,,,\n",
      },
      "line 1: {csv.ErrorKind.duplicate_column.message()}",
    ),
  )

  study.run(() => {
    for section in ["flows", "restated", "jumps", "margins"] {
      expect run_command("s --only {section}") == refusal("new-list.csv, {message}")
    }

    for section in ["unpaired", "support"] {
      expect run_command("s --only {section}").exit_code == 0
    }
  })
}

test "a mistake in `was` stops `support` only if strays are left out" with scenarios {
  study = SmallStudy { ..respiratory, new_list: respiratory.new_list + "\nB,Other,,Q\n" }

  study.run(() => {
    expect run_command("s --only unpaired --min-flow 2").exit_code == 0
    expect run_command("s --only support --min-flow 1").exit_code == 0
    expect run_command("s --only support --min-flow 2")
      == refusal("new-list.csv, line 7: \"Q\" isn't in the list of causes")
  })
}

test "`support` is printed in full if it doesn't read the `was` that has a mistake" with scenarios {
  study = SmallStudy { ..tuberculosis, new_list: "T,Tuberculosis,,TBX\n" }
  study.run(() => {
    outcome = run_command("s --only support --csv --min-pairs 5")
    expect outcome.exit_code == 0
    expect outcome.stdout == "old,title,pairs,support,pool,pool pairs\nTB,Tuberculosis,5,own,TB,5\n"
    expect run_command("s --only support --csv --min-pairs 5 --min-flow 2")
      == refusal("new-list.csv, line 2: \"TBX\" isn't in the list of causes")
  })
}
