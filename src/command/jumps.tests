// How a jump is split into recoding and real change, and which causes are unlinked.
import csv
import server/scenarios { run_command }
import ../small_study {
  SheetRows, SmallStudy, in_batches, infections, refusal, respiratory, respiratory_note,
}

test "each jump is split into recoding and real change" with scenarios {
  respiratory.run(() => {
    expect run_command("s --min-pairs 3 --only jumps").stdout == """
      Jumps from 1998 to 1999
      =======================
      {respiratory_note}
      Old categories whose deaths are unsupported, and not restated: X.

      new  title              parent  before  after  jump  recoding  real change   explained %  caveat
      J    Respiratory                 1,100    900  -200      -250          +50         125.0  pooled
      J1   Pneumonia          J        1,000    800  -200      -217          +17         108.5  pooled
      J2   Other respiratory  J          100    100     0       -33          +33                pooled
      F    Dementia                      200    500  +300      +250          +50          83.3
      A    Anthrax                         7      2    -5   -7 to 0     -5 to +2  0.0 to 140.0  7 unsupported

      """
    rows = csv.rows(run_command("s --min-pairs 3 --only jumps --csv").stdout, ',')
    lines = rows.map(cells => cells.join(","))
    expect lines[0]
      == "new,title,parent,before,after,jump,recoding low,recoding high,"
        + "real change low,real change high,explained % low,explained % high,caveat"
    expect lines[1] == "J,Respiratory,,1100,900,-200,-250,-250,50,50,125.0,125.0,pooled"
    expect lines[5] == "A,Anthrax,,7,2,-5,-7,0,-5,2,0.0,140.0,7 unsupported"
  })
}

test "rounding isn't taken for recoding between headings that no sheet crosses" with scenarios {
  study = SmallStudy {
    ..respiratory,
    new_list: respiratory.new_list + "\nF1,Alzheimer,F,\nF2,Vascular,F,\n",
    sheets: in_batches([("R1", "J1", 1), ("R1", "J2", 1), ("D", "F1", 1), ("D", "F2", 1)]),
    old_counts: "1998,R1,3\n1998,D,3\n",
    new_counts: "1999,J1,4\n1999,F1,2\n",
  }

  study.run(() => {
    rows = csv.rows(run_command("s --min-pairs 2 --only jumps --csv").stdout, ',')
    expect rows.filter(cells => cells[2].is_empty()).map(cells => cells.join(",")) == [
      "J,Respiratory,,3,4,1,0,0,1,1,0.0,0.0,",
      "F,Dementia,,3,2,-1,0,0,-1,-1,0.0,0.0,",
    ]
  })
}

test "a jump needs a year on each side, and the other tables don't" with scenarios {
  study = SmallStudy { ..respiratory, new_counts: "1997,F,1\n" }

  study.run(() => {
    expect run_command(each("s", "s --only margins")) == refusal(
      "a jump needs a first year in new-counts.csv, and an earlier one in old-counts.csv"
    )
    expect run_command("s --only restated").exit_code == 0
  })
}

test "an old category that the new list doesn't continue is pointed out" with scenarios {
  study = SmallStudy { ..respiratory, new_list: respiratory.new_list.replace("R2;R3", "R2") }

  study.run(() => {
    expect run_command("s --only jumps").stdout.contains("that no new one continues: R3.\n")
  })
}

test "a new cause that neither the list nor a paired sheet links is marked" with scenarios {
  study = SmallStudy {
    ..infections,
    new_list: infections.new_list + "\nA90,Dengue,A,\n",
    sheets: SheetRows { ..infections.sheets, new_team: infections.sheets.new_team + "6,A90\n" },
    new_counts: "1999,A15,90\n1999,A41,15\n1999,A90,20\n",
  }

  study.run(() => {
    expect run_command("s --only jumps --min-pairs 5").stdout == """
      Jumps from 1998 to 1999
      =======================
      Sheets coded by both teams: 5. Unpaired, and left out of all proportions: 1.

      new  title         parent  before  after  jump  recoding  real change  explained %  caveat
      A    Infections               110    125   +15         0          +15          0.0  pooled
      A15  Tuberculosis  A          100     90   -10         0          -10          0.0  pooled
      A41  Sepsis        A           10     15    +5         0           +5          0.0  pooled
      A90  Dengue        A            0     20   +20         0          +20          0.0  unlinked

      """
  })
}

test "one paired sheet links a cause, and the mark comes before another caveat" with scenarios {
  study = SmallStudy {
    old_list: "PNE,Pneumonia,\nMAT,Maternal causes,\n",
    new_list: """
      J12,Pneumonia,,PNE
      J69,Aspiration,,
      O,Maternal causes,,MAT
      O10,Hypertension,O,
      O96,Late deaths,O,
      """,
    sheets: in_batches([("PNE", "J12", 4), ("PNE", "J69", 1), ("MAT", "O10", 1)]),
    old_counts: "1998,PNE,100\n1998,MAT,31\n",
    new_counts: "1999,J12,80\n1999,J69,25\n1999,O10,10\n1999,O96,20\n",
  }

  study.run(() => {
    expect run_command("s --only jumps --min-pairs 5").stdout == """
      Jumps from 1998 to 1999
      =======================
      Sheets coded by both teams: 6. Unpaired, and left out of all proportions: 0.
      Old categories whose deaths are unsupported, and not restated: MAT.

      new  title            parent  before  after  jump  recoding  real change    explained %  caveat
      J12  Pneumonia                   100     80   -20       -20            0          100.0
      J69  Aspiration                    0     25   +25       +20           +5           80.0
      O    Maternal causes              31     30    -1  -31 to 0    -1 to +30  0.0 to 3100.0  31 unsupported
      O10  Hypertension     O            0     10   +10  0 to +31   -21 to +10   0.0 to 310.0  31 unsupported
      O96  Late deaths      O            0     20   +20  0 to +31   -11 to +20   0.0 to 155.0  unlinked and 31 unsupported

      """
  })
}
