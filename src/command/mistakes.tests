// How a mistake in a file stops the run. Those in the column `was` are in was.tests.
import server/scenarios { run_command }
import ../small_study { SheetRows, SmallStudy, in_batches, refusal, respiratory }

test "a mistake is named with its file and line, and nothing is printed" with scenarios {
  study = SmallStudy {
    ..respiratory,
    sheets: SheetRows { ..respiratory.sheets, new_team: "1,J1\n2,R1\n" },
  }

  study.run(() => {
    expect run_command("t") == refusal("t/old-list.csv: no such file or folder")
    expect run_command("s") == refusal("new-sheets.csv, line 3: \"R1\" isn't in the list of causes")
  })
}

// The counts have a column for their source, which the program ignores.
const sourced = SmallStudy {
  old_list: "TB,Tuberculosis,\nPNE,Pneumonia,\nBRO,Bronchitis,\n",
  new_list: "T,Tuberculosis,,TB\nP,Pneumonia,,PNE\nB,Bronchitis,,BRO\n",
  sheets: in_batches([("TB", "T", 5), ("PNE", "P", 5), ("BRO", "B", 5)]),
  old_counts_header: "year,cause,deaths,source",
}

test "ditto marks stop the run, and don't swallow a row" with scenarios {
  rows = "1998,TB,598,yearbook\n1998,PNE,8251,\"\n1998,BRO,4475,\"\n"
  SmallStudy { ..sourced, old_counts: rows }.run(() => {
    expect run_command("s --only restated --csv --min-pairs 5") == refusal(
      "old-counts.csv, line 3: a quote that looks like a ditto mark would join this row to the next"
    )
  })
}

test "other quoted cells are read, even if they span lines" with scenarios {
  rows = "1998,TB,598,\"yearbook,\ntable 4\"\n1998,PNE,8251,\"\"\"\"\n1998,BRO,4475,\",\"\n"
  SmallStudy { ..sourced, old_counts: rows }.run(() => {
    expect run_command("s --only restated --csv --min-pairs 5").stdout == """
      new,title,1998
      T,Tuberculosis,598
      P,Pneumonia,8251
      B,Bronchitis,4475
      "","(unsupported)","0"

      """
  })
}
