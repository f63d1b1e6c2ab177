// Which causes get a range from the deaths that couldn't be restated.
import csv
import server/scenarios { CommandResult, run_command }
import ../small_study { SheetRows, SmallStudy, in_batches, respiratory }

test "an unsupported category that was split isn't taken for a real rise in its parts"
    with scenarios {
  study = SmallStudy {
    ..respiratory,
    new_list: respiratory.new_list + "\nA1,Skin anthrax,A,\nA2,Lung anthrax,A,\n",
    new_counts: "1999,A1,4\n1999,A2,3\n",
  }

  study.run(() => {
    rows = csv.rows(run_command("s --min-pairs 3 --only jumps --csv").stdout, ',')
    expect rows.last_items(3).map(cells => cells.join(",")) == [
      "A,Anthrax,,7,7,0,-7,0,0,7,,,7 unsupported",
      "A1,Skin anthrax,A,0,4,4,0,7,-3,4,0.0,175.0,unlinked and 7 unsupported",
      "A2,Lung anthrax,A,0,3,3,0,7,-4,3,0.0,233.3,unlinked and 7 unsupported",
    ]
  })
}

test "an unsupported heading's deaths may belong where the pairs under it went" with scenarios {
  // R1 has enough pairs to stand alone, so R has too few. One of R1's went to F.
  old_team = respiratory.sheets.old_team.replace("5,R2\n6,R2\n7,R3\n", "")
  study = SmallStudy {
    ..respiratory,
    new_list: respiratory.new_list.replace("J,Respiratory,,", "J,Respiratory,,R"),
    sheets: SheetRows { ..respiratory.sheets, old_team },
    old_counts: "1998,R,1100\n1998,D,200\n",
  }

  study.run(() => {
    rows = csv.rows(run_command("s --min-pairs 3 --only jumps --csv").stdout, ',')
    expect rows.last_items(2).map(cells => cells.join(",")) == [
      "F,Dementia,,200,500,300,0,1100,-800,300,0.0,366.7,1100 unsupported",
      "A,Anthrax,,0,2,2,0,0,2,2,0.0,0.0,",
    ]
  })
}

test "unsupported deaths that nothing points from may belong to any cause" with scenarios {
  study = SmallStudy {
    old_list: "PNE,Pneumonia,\nSEN,Senility,\nILL,Ill-defined,\n",
    new_list: "J12,Pneumonia,,PNE\nF01,Dementia,,\n",
    sheets: in_batches([("PNE", "J12", 5), ("SEN", "F01", 4), ("SEN", "J12", 1)]),
    old_counts: "1999,PNE,900\n1997,PNE,300\n1998,PNE,100\n1998,SEN,50\n1998,ILL,7\n",
    new_counts: "2000,J12,1\n1999,J12,120\n1999,F01,45\n",
  }

  study.run(() => {
    expect run_command("s --only jumps --min-pairs 5") == CommandResult {
      stdout: """
        Jumps from 1998 to 1999
        =======================
        Sheets coded by both teams: 10. Unpaired, and left out of all proportions: 0.
        Old categories whose deaths are unsupported, and not restated: ILL.
        Old categories with deaths that no new one continues: SEN, ILL.

        new  title      parent  before  after  jump    recoding  real change    explained %  caveat
        J12  Pneumonia             100    120   +20  +10 to +17    +3 to +10   50.0 to 85.0  7 unsupported
        F01  Dementia                0     45   +45  +40 to +47     -2 to +5  88.9 to 104.4  7 unsupported

        """,
    }
  })
}
