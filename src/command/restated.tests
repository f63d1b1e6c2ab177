// How earlier years are restated, what a pool lends its categories, and the warning on subtotals.
import server/scenarios { CommandResult, run_command }
import ../small_study { SmallStudy, in_batches, infections, respiratory, respiratory_note }

test "earlier years are restated, and keep their totals" with scenarios {
  respiratory.run(() => {
    expect run_command("s --min-pairs 3 --only restated").stdout == """
      Earlier counts, restated under the new list
      ===========================================
      {respiratory_note}
      Old categories whose deaths are unsupported, and not restated: X.

      new  title              1997   1998
      J1   Pneumonia             8    783
      J2   Other respiratory     0     67
      F    Dementia              2    450
           (unsupported)         0      7
           (total)              10  1,307

      """
    expect run_command("s --only restated --csv").stdout.lines()
      == ["new,title,1997,1998", `"","(unsupported)","10","1307"`]
  })
}

test "pooled categories whose sheets all kept their label keep their counts" with scenarios {
  study = SmallStudy {
    ..infections,
    old_counts: "1997,TB,7\n1997,HEP,30\n1998,TB,100\n1998,SEP,10\n",
  }

  study.run(() => {
    expect run_command("s --only restated --csv --min-pairs 5").stdout == """
      new,title,1997,1998
      A15,Tuberculosis,7,100
      A41,Sepsis,0,10
      B15,Hepatitis,30,0
      "","(unsupported)","0","0"

      """
  })
}

test "a pool lends its rate of recoding, even to a category with no pairs" with scenarios {
  study = SmallStudy {
    ..infections,
    sheets: in_batches([
      ("TB", "A15", 4),
      ("SEP", "A41", 3),
      ("SEP", "A15", 1),
      ("SEP", "J12", 2),
      ("PNE", "J12", 9),
      ("PNE", "A41", 1),
    ]),
    old_counts: "1998,TB,100\n1998,SEP,50\n1998,HEP,20\n",
  }

  study.run(() => {
    expect run_command("s --only flows --csv --min-pairs 10").stdout == """
      old,old title,support,new,new title,pairs,percent,stayed
      INF,Infections,pooled,A15,Tuberculosis,5,50.0,4
      INF,Infections,pooled,A41,Sepsis,3,30.0,3
      INF,Infections,pooled,J12,Pneumonia,2,20.0,0
      PNE,Pneumonia,own,A41,Sepsis,1,10.0,0
      PNE,Pneumonia,own,J12,Pneumonia,9,90.0,9

      """
    expect run_command("s --only restated --csv --min-pairs 10").stdout == """
      new,title,1998
      A15,Tuberculosis,87
      A41,Sepsis,35
      B15,Hepatitis,14
      J12,Pneumonia,34
      "","(unsupported)","0"

      """
  })
}

test "a pooled category that was split or dropped takes the pool's plain mix" with scenarios {
  study = SmallStudy {
    ..infections,
    new_list: infections.new_list.replace(
      "Hepatitis,A,HEP",
      "Hepatitis A,A,HEP\nB16,Hepatitis B,A,HEP",
    ),
    sheets: in_batches([("TB", "A15", 5), ("SEP", "A41", 3), ("HEP", "B15", 1), ("HEP", "B16", 1)]),
    old_counts: "1998,INF,10\n1998,TB,100\n1998,HEP,20\n",
  }

  study.run(() => {
    expect run_command("s --only restated --csv --min-pairs 10").stdout == """
      new,title,1998
      A15,Tuberculosis,95
      A41,Sepsis,9
      B15,Hepatitis A,13
      B16,Hepatitis B,13
      "","(unsupported)","0"

      """
  })
}

test "a cause that moved to another chapter keeps its count" with scenarios {
  study = SmallStudy {
    old_list: "END,Endocrine diseases,\nDIA,Diabetes,END\nHIV,HIV disease,END\n",
    new_list: """
      E,Endocrine diseases,,END
      D,Diabetes,E,DIA
      X,Other endocrine diseases,E,END
      V,HIV disease,,HIV
      """,
    sheets: in_batches([("DIA", "D", 10), ("HIV", "V", 10)]),
    old_counts: "1998,DIA,9000\n1998,HIV,1000\n",
    new_counts: "1999,D,9000\n1999,V,1000\n",
  }

  study.run(() => {
    expect run_command("s --only jumps --csv").stdout.lines()[1..] == [
      `"E","Endocrine diseases","","10000","9000","-1000","-1000","-1000","0","0","100.0","100.0","pooled"`,
      "D,Diabetes,E,9000,9000,0,0,0,0,0,,,pooled",
      `"X","Other endocrine diseases","E","10000","0","-10000","-10000","-10000","0","0","100.0","100.0","pooled"`,
      "V,HIV disease,,1000,1000,0,0,0,0,0,,,pooled",
    ]
  })

  without_others = study.new_list.replace("X,Other endocrine diseases,E,END\n", "")
  SmallStudy { ..study, new_list: without_others }.run(() => {
    expect run_command("s --only restated --csv").stdout.lines()[1..3]
      == ["D,Diabetes,9000", "V,HIV disease,1000"]
  })
}

test "counts that look like subtotals get a warning" with scenarios {
  study = SmallStudy {
    ..respiratory,
    old_counts: respiratory.old_counts.map(rows => rows + "1998,R,1100\n"),
    new_counts: respiratory.new_counts.map(rows => rows + "1999,J,900\n"),
  }

  study.run(() => {
    warning = "headings whose counts look like subtotals, but are taken as their own deaths"
    expect run_command("s --only restated").stdout.contains("Warning: old {warning}: R.\n")
    expect run_command("s --only jumps --csv").stderr
      .ends_with("Warning: old {warning}: R.\nWarning: new {warning}: J.\n")
  })
}

test "a count that looks like a subtotal is still restated" with scenarios {
  study = SmallStudy {
    old_list: "RES,Respiratory,\nPNE,Pneumonia,RES\nBRO,Bronchitis,RES\n",
    new_list: "J12,Pneumonia,,PNE\nJ40,Bronchitis,,BRO\n",
    sheets: in_batches([("PNE", "J12", 3), ("BRO", "J40", 2)]),
    old_counts: "1998,RES,101\n1998,PNE,60\n1998,BRO,41\n",
  }

  study.run(() => {
    expect run_command("s --only restated --min-pairs 5") == CommandResult {
      stdout: """
        Earlier counts, restated under the new list
        ===========================================
        Sheets coded by both teams: 5. Unpaired, and left out of all proportions: 0.
        Warning: old headings whose counts look like subtotals, but are taken as their own deaths: RES.

        new  title          1998
        J12  Pneumonia       121
        J40  Bronchitis       81
             (unsupported)     0
             (total)         202

        """,
    }
  })
}
