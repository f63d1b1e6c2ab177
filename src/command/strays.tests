// Which pairs `--min-flow` leaves out, and what that does to each table.
import csv
import server/scenarios { CommandResult, run_command }
import ../small_study { SmallStudy, in_batches, respiratory, respiratory_note }

test "one coder's slip is left out, if that's asked for" with scenarios {
  study = SmallStudy {
    old_list: "HRT,Heart disease,\nSTR,Stroke,\nMAL,Malaria,\n",
    new_list: "I25,Heart disease,,HRT\nI64,Stroke,,STR\nB54,Malaria,,MAL\n",
    sheets: in_batches([
      ("HRT", "I25", 36),
      ("HRT", "I64", 3),
      ("HRT", "B54", 1),
      ("STR", "I64", 20),
    ]),
    old_counts: """
      1997,HRT,19600
      1997,STR,8000
      1997,MAL,2
      1998,HRT,20000
      1998,STR,8100
      1998,MAL,3
      """,
  }

  study.run(() => {
    expect run_command("s --only restated --min-flow 2") == CommandResult {
      stdout: """
        Earlier counts, restated under the new list
        ===========================================
        Sheets coded by both teams: 60. Unpaired, and left out of all proportions: 0.
        Stray pairs left out: 1.
        Old categories whose deaths are unsupported, and not restated: MAL.

        new  title            1997    1998
        I25  Heart disease  18,092  18,462
        I64  Stroke          9,508   9,638
             (unsupported)       2       3
             (total)        27,602  28,103

        """,
    }

    expect run_command("s --only restated --min-flow 1") == CommandResult {
      stdout: """
        Earlier counts, restated under the new list
        ===========================================
        Sheets coded by both teams: 60. Unpaired, and left out of all proportions: 0.
        Old categories whose deaths are unsupported, and not restated: MAL.

        new  title            1997    1998
        I25  Heart disease  17,640  18,000
        I64  Stroke          9,470   9,600
        B54  Malaria           490     500
             (unsupported)       2       3
             (total)        27,602  28,103

        """,
    }
  })
}

test "the least flow is a whole number from 1, and above 1 even no strays get a note"
    with scenarios {
  respiratory.run(() => {
    for wrong in ["0", "-1", "1.5", "two"] {
      outcome = run_command("s --only restated --min-flow {wrong}")
      expect outcome.exit_code == 2
        and outcome.stdout == ""
        and outcome.stderr.contains("--min-flow")
    }

    expect run_command("s --min-pairs 3 --min-flow 1") == run_command("s --min-pairs 3")
    expect run_command("s --only flows --csv --min-flow 2").stderr
      == "{respiratory_note}\nStray pairs left out: 0.\n"
  })
}

test "strays are picked row by row, from the pairs that moved" with scenarios {
  study = SmallStudy {
    old_list: """
      INF,Infections,
      TB,Tuberculosis,INF
      SEP,Septicemia,INF
      HEP,Hepatitis,INF
      PNE,Pneumonia,
      """,
    new_list: """
      A15,Tuberculosis,,TB
      A41,Sepsis,,SEP
      B15,Hepatitis,,HEP
      J12,Pneumonia,,PNE
      F01,Dementia,,
      """,
    sheets: in_batches([
      ("TB", "A15", 1),
      ("TB", "J12", 2),
      ("SEP", "A41", 3),
      ("SEP", "A15", 1),
      ("HEP", "B15", 2),
      ("HEP", "J12", 1),
      ("HEP", "A41", 1),
      ("PNE", "J12", 7),
      ("PNE", "F01", 3),
      ("PNE", "A41", 2),
    ]),
  }

  study.run(() => {
    expect run_command("s --only flows --min-pairs 5 --min-flow 3") == CommandResult {
      stdout: """
        Flows from old categories to new ones
        =====================================
        Sheets coded by both teams: 23. Unpaired, and left out of all proportions: 0.
        Stray pairs left out: 4.

        old  old title   support  new  new title     pairs  percent  stayed
        INF  Infections  pooled   A15  Tuberculosis      1     11.1       1
        INF  Infections  pooled   A41  Sepsis            3     33.3       3
        INF  Infections  pooled   B15  Hepatitis         2     22.2       2
        INF  Infections  pooled   J12  Pneumonia         3     33.3       0
        PNE  Pneumonia   own      J12  Pneumonia         7     70.0       7
        PNE  Pneumonia   own      F01  Dementia          3     30.0       0

        """,
    }
  })
}

test "a cause that was only subdivided loses no pairs as strays" with scenarios {
  parts = List.filled_by(30, number => "D{number}")
  study = SmallStudy {
    old_list: "DIA,Diabetes,\nHRT,Heart disease,\n",
    new_list: "H,Heart disease,,HRT\nD,Diabetes,,DIA\n"
      + parts.map(code => "{code},A type,D,\n").join(""),
    sheets: in_batches(parts.map(code => ("DIA", code[..], 1)) + [("DIA", "H", 20)]),
    old_counts: "1998,DIA,5000\n",
    new_counts: "1999,H,2000\n" + parts.map(code => "1999,{code},100\n").join(""),
  }

  study.run(() => {
    outcome = run_command("s --only jumps --csv --min-flow 2")
    expect csv.rows(outcome.stdout, ',')[2].join(",")
      == "D,Diabetes,,5000,3000,-2000,-2000,-2000,0,0,100.0,100.0,"
    expect outcome.stderr.lines()[1] == "Stray pairs left out: 0."
  })
}

test "a pair is safe under its category's nearest causes, and not under its other ones"
    with scenarios {
  study = SmallStudy {
    old_list: "END,Endocrine diseases,\nDIA,Diabetes,END\nHEP,Hepatitis,\nHRT,Heart disease,\n",
    new_list: """
      E,Endocrine diseases,,END
      D,Diabetes,E,DIA
      D1,Type 1,D,
      D2,Type 2,D,
      G,Gout,E,
      A,Hepatitis A,,HEP
      B,Hepatitis B,,HEP
      H,Heart disease,,HRT
      """,
    sheets: in_batches([
      ("DIA", "D1", 1),
      ("DIA", "D2", 1),
      ("DIA", "G", 1),
      ("DIA", "H", 3),
      ("HEP", "A", 4),
      ("HEP", "B", 1),
      ("HEP", "H", 1),
    ]),
  }

  study.run(() => {
    outcome = run_command("s --only flows --csv --min-pairs 5 --min-flow 2")
    expect outcome.exit_code == 0 and outcome.stderr.lines()[1] == "Stray pairs left out: 2."
    expect outcome.stdout == """
      old,old title,support,new,new title,pairs,percent,stayed
      DIA,Diabetes,own,D1,Type 1,1,20.0,0
      DIA,Diabetes,own,D2,Type 2,1,20.0,0
      DIA,Diabetes,own,H,Heart disease,3,60.0,0
      HEP,Hepatitis,own,A,Hepatitis A,4,80.0,0
      HEP,Hepatitis,own,B,Hepatitis B,1,20.0,0

      """
  })
}

test "without `was`, every pair has moved" with scenarios {
  study = SmallStudy {
    old_list: "HEP,Hepatitis,\nTB,Tuberculosis,\n",
    new_list_header: "code,title,parent",
    new_list: "B15,Hepatitis A,\nB16,Hepatitis B,\nB17,Hepatitis C,\nA15,Tuberculosis,\n",
    sheets: in_batches([
      ("HEP", "B15", 4),
      ("HEP", "B16", 2),
      ("HEP", "B17", 1),
      ("TB", "A15", 5),
      ("TB", "B17", 1),
    ]),
    old_counts: "1998,HEP,100\n1998,TB,60\n",
  }

  study.run(() => {
    outcome = run_command("s --only restated --csv --min-pairs 5 --min-flow 2")
    expect outcome.exit_code == 0 and outcome.stderr.lines()[1] == "Stray pairs left out: 2."
    expect outcome.stdout == """
      new,title,1998
      B15,Hepatitis A,67
      B16,Hepatitis B,33
      A15,Tuberculosis,60
      "","(unsupported)","0"

      """
  })
}

test "a stray doesn't link a cause" with scenarios {
  study = SmallStudy {
    old_list: "PNE,Pneumonia,\nFLU,Influenza,\nMAT,Maternal causes,\n",
    new_list: """
      J12,Pneumonia,,PNE
      J10,Influenza,,FLU
      F01,Dementia,,
      U07,New virus,,
      O00,Maternal causes,,MAT
      """,
    sheets: in_batches([
      ("PNE", "J12", 8),
      ("PNE", "F01", 2),
      ("PNE", "U07", 1),
      ("FLU", "J10", 6),
      ("FLU", "J12", 1),
      ("MAT", "J12", 1),
      ("PNE", "", 1),
      ("", "U07", 1),
    ]),
    old_counts: "1998,PNE,1150\n1998,FLU,350\n1998,MAT,12\n",
    new_counts: "1999,J12,900\n1999,J10,340\n1999,F01,230\n1999,U07,90\n1999,O00,10\n",
  }

  study.run(() => {
    expect run_command("s --only jumps --min-pairs 5 --min-flow 2") == CommandResult {
      stdout: """
        Jumps from 1998 to 1999
        =======================
        Sheets coded by both teams: 19. Unpaired, and left out of all proportions: 2.
        Stray pairs left out: 2.
        Old categories whose deaths are unsupported, and not restated: MAT.

        new  title            parent  before  after  jump      recoding  real change   explained %  caveat
        J12  Pneumonia                 1,150    900  -250  -230 to -218   -32 to -20  87.2 to 92.0  12 unsupported
        J10  Influenza                   350    340   -10             0          -10           0.0
        F01  Dementia                      0    230  +230          +230            0         100.0
        U07  New virus                     0     90   +90             0          +90           0.0  unlinked
        O00  Maternal causes              12     10    -2      -12 to 0    -2 to +10  0.0 to 600.0  12 unsupported

        """,
    }

    outcome = run_command("s --only margins --csv --min-pairs 5 --min-flow 2")
    expect outcome.exit_code == 0 and outcome.stderr.lines()[1] == "Stray pairs left out: 2."
    expect outcome.stdout == """
      new,title,parent,restated low,restated high,sampling margin,ratio low,ratio high,interval low,interval high,real change low,real change high,change margin,verdict,caveat
      "J12","Pneumonia","","920","932","282","0.800","0.810","0.555","1.056","-32","-20","294","unclear","12 unsupported"
      "J10","Influenza","","350","350","80","1.000","1.000","0.771","1.229","-10","-10","95","unclear",""
      F01,Dementia,,230,230,282,,,,,0,0,285,unclear,
      U07,New virus,,0,0,0,,,,,90,90,19,unclear,unlinked
      "O00","Maternal causes","","0","12","0","0.000","1.000","0.000","1.000","-2","10","9","unclear","12 unsupported"

      """
  })
}

test "four tables leave strays out and say so, and the other two still count them" with scenarios {
  study = SmallStudy {
    old_list: "PNE,Pneumonia,\nBRO,Bronchitis,\n",
    new_list: "J12,Pneumonia,,PNE\nJ40,Bronchitis,,BRO\n",
    sheets: in_batches([
      ("PNE", "J12", 6),
      ("PNE", "J40", 2),
      ("BRO", "J40", 7),
      ("BRO", "J12", 1),
      ("PNE", "", 1),
    ]),
    old_counts: "1998,PNE,800\n1998,BRO,400\n",
    new_counts: "1999,J12,610\n1999,J40,590\n",
  }

  study.run(() => {
    expect run_command("s --min-pairs 5 --min-flow 2") == CommandResult {
      stdout: """
        Unpaired sheets
        ===============
        Sheets coded by both teams: 16. Unpaired, and left out of all proportions: 1.

        id  coded by       old  new
        17  old team only  PNE

        Support for each old category
        =============================
        A category with fewer than 5 pairs is pooled with its parent. If no pool gets that many, it's unsupported.

        old  title       pairs  support  pool  pool pairs
        PNE  Pneumonia       8  own      PNE            8
        BRO  Bronchitis      8  own      BRO            8

        Flows from old categories to new ones
        =====================================
        Sheets coded by both teams: 16. Unpaired, and left out of all proportions: 1.
        Stray pairs left out: 1.

        old  old title   support  new  new title   pairs  percent  stayed
        PNE  Pneumonia   own      J12  Pneumonia       6     75.0       6
        PNE  Pneumonia   own      J40  Bronchitis      2     25.0       0
        BRO  Bronchitis  own      J40  Bronchitis      7    100.0       7

        Earlier counts, restated under the new list
        ===========================================
        Sheets coded by both teams: 16. Unpaired, and left out of all proportions: 1.
        Stray pairs left out: 1.

        new  title           1998
        J12  Pneumonia        600
        J40  Bronchitis       600
             (unsupported)      0
             (total)        1,200

        Jumps from 1998 to 1999
        =======================
        Sheets coded by both teams: 16. Unpaired, and left out of all proportions: 1.
        Stray pairs left out: 1.

        new  title       parent  before  after  jump  recoding  real change  explained %  caveat
        J12  Pneumonia              800    610  -190      -200          +10        105.3
        J40  Bronchitis             400    590  +190      +200          -10        105.3

        Margins from 1998 to 1999
        =========================
        Sheets coded by both teams: 16. Unpaired, and left out of all proportions: 1.
        Stray pairs left out: 1.
        Margins are at 95% confidence.

        new  title       parent  restated  sampling margin  ratio        interval  real change  change margin  verdict  caveat
        J12  Pneumonia                600              227  0.750  0.466 to 1.034          +10            237  unclear
        J40  Bronchitis               600              242  1.500  0.895 to 2.105          -10            251  unclear

        """,
    }
  })
}

test "a category that its strays leave too thin is pooled or unsupported in every table"
    with scenarios {
  study = SmallStudy {
    old_list: "INF,Infections,\nTB,Tuberculosis,INF\nSEP,Septicemia,INF\nHRT,Heart disease,\n",
    new_list: "A15,Tuberculosis,,TB\nA41,Sepsis,,SEP\nI25,Heart disease,,HRT\nB54,Malaria,,\n",
    sheets: in_batches([
      ("TB", "A15", 4),
      ("TB", "B54", 1),
      ("SEP", "A15", 1),
      ("HRT", "I25", 4),
      ("HRT", "B54", 1),
    ]),
    old_counts: "1998,TB,100\n1998,SEP,50\n1998,HRT,900\n",
    new_counts: "1999,A15,110\n1999,A41,40\n1999,I25,800\n1999,B54,3\n",
  }

  study.run(() => {
    expect run_command("s --min-pairs 5 --min-flow 2 --only support").stdout == """
      Support for each old category
      =============================
      A category with fewer than 5 pairs is pooled with its parent. If no pool gets that many, it's unsupported.
      Old categories with too few pairs once strays are left out: TB, HRT.

      old  title          pairs  support      pool  pool pairs
      INF  Infections         0  pooled       INF            6
      TB   Tuberculosis       5  pooled       INF            6
      SEP  Septicemia         1  pooled       INF            6
      HRT  Heart disease      5  unsupported

      """

    // Septicemia's one pair was in no row when the strays were picked.
    expect run_command("s --min-pairs 5 --min-flow 2 --only flows --csv").stdout.lines()[1..]
      == ["INF,Infections,pooled,A15,Tuberculosis,5,100.0,4"]

    // Heart disease's stray gives malaria no range.
    expect run_command("s --min-pairs 5 --min-flow 2 --only jumps").stdout == """
      Jumps from 1998 to 1999
      =======================
      Sheets coded by both teams: 11. Unpaired, and left out of all proportions: 0.
      Stray pairs left out: 2.
      Old categories whose deaths are unsupported, and not restated: HRT.

      new  title          parent  before  after  jump   recoding   real change   explained %  caveat
      A15  Tuberculosis              100    110   +10        +10             0         100.0  pooled
      A41  Sepsis                     50     40   -10        -10             0         100.0  pooled
      I25  Heart disease             900    800  -100  -900 to 0  -100 to +800  0.0 to 900.0  900 unsupported
      B54  Malaria                     0      3    +3          0            +3           0.0  unlinked

      """
  })
}

test "a category that loses a stray can make a pool for its thin sibling" with scenarios {
  study = SmallStudy {
    old_list: """
      INF,Infections,
      TB,Tuberculosis,INF
      SEP,Septicemia,INF
      PNE,Pneumonia,
      HRT,Heart disease,
      """,
    new_list: """
      T,Tuberculosis,,TB
      S,Sepsis,,SEP
      P,Pneumonia,,PNE
      H,Heart disease,,HRT
      M,Malaria,,
      """,
    sheets: in_batches([
      ("TB", "T", 4),
      ("TB", "M", 1),
      ("SEP", "S", 2),
      ("PNE", "P", 5),
      ("PNE", "M", 1),
      ("HRT", "H", 4),
      ("HRT", "M", 1),
    ]),
  }

  study.run(() => {
    expect run_command("s --only support --min-pairs 5 --min-flow 2") == CommandResult {
      stdout: """
        Support for each old category
        =============================
        A category with fewer than 5 pairs is pooled with its parent. If no pool gets that many, it's unsupported.
        Old categories with too few pairs once strays are left out: TB, HRT.

        old  title          pairs  support      pool  pool pairs
        INF  Infections         0  pooled       INF            7
        TB   Tuberculosis       5  pooled       INF            7
        SEP  Septicemia         2  pooled       INF            7
        PNE  Pneumonia          6  own          PNE            6
        HRT  Heart disease      5  unsupported

        """,
    }
  })
}
