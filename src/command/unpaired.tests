// Which sheets are paired, and how the rest are listed.
import server/scenarios { CommandResult, run_command, write_file }
import ../small_study { SheetRows, SmallStudy, respiratory, respiratory_note, tuberculosis }

test "sheets that aren't coded by both teams are listed" with scenarios {
  respiratory.run(() => {
    expect run_command("s --only unpaired").stdout == """
      Unpaired sheets
      ===============
      {respiratory_note}

      id  coded by       old  new
      12  old team only  X
      13  neither team
      14  new team only       J1

      """
    expect run_command("s --only unpaired --csv") == CommandResult {
      stdout: "id,coded by,old,new\n12,old team only,X,\n13,neither team,,\n14,new team only,,J1\n",
      stderr: "{respiratory_note}\n",
    }
  })
}

test "sheets are read as a spreadsheet writes them, and ids have to match exactly" with scenarios {
  tuberculosis.run(() => {
    write_file(
      "s/old-sheets.csv",
      "\u{feff}Cause ;coder; ID\r\nTB;a;1\r\n TB ;a;007\r\n;b;3\r\nTB;b;=4\r\n",
    )
    write_file("s/new-sheets.csv", "id\tcause\n1\tT\n7\tT\n3\t\n")
    expect run_command("s --only unpaired --csv") == CommandResult {
      stdout: """
        id,coded by,old,new
        007,old team only,TB,
        3,neither team,,
        "'=4","old team only","TB",""
        7,new team only,,T

        """,
      stderr: "Sheets coded by both teams: 1. Unpaired, and left out of all proportions: 4.\n",
    }
  })
}

test "an id can't run as a formula, or control the terminal" with scenarios {
  study = SmallStudy {
    ..respiratory,
    sheets: SheetRows { ..respiratory.sheets, old_team: "=1+1,X\n\u{1b}[2J,X\n" },
  }

  study.run(() => {
    expect run_command("s --only unpaired --csv").stdout.lines()[1]
      == `"'=1+1","old team only","X",""`
    expect not run_command("s --only unpaired").stdout.contains("\u{1b}")
  })
}
