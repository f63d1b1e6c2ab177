// The margins, ratios and verdicts.
import server/scenarios { CommandResult, run_command }
import ../small_study { SmallStudy, in_batches, respiratory }

test "a real change is told from chance, at the confidence that's asked for" with scenarios {
  study = SmallStudy {
    old_list: "PNE,Pneumonia,\nDEM,Dementia,\n",
    new_list: "J12,Pneumonia,,PNE\nF01,Dementia,,DEM\n",
    sheets: in_batches([("PNE", "J12", 6), ("PNE", "F01", 2), ("DEM", "F01", 8)]),
    old_counts: "1997,PNE,4000\n1997,DEM,10\n1998,PNE,1000\n1998,DEM,500\n",
    new_counts: "1999,J12,700\n1999,F01,1100\n",
  }

  study.run(() => {
    expect run_command("s --only margins --min-pairs 5") == CommandResult {
      stdout: """
        Margins from 1998 to 1999
        =========================
        Sheets coded by both teams: 16. Unpaired, and left out of all proportions: 0.
        Margins are at 95% confidence.

        new  title      parent  restated  sampling margin  ratio        interval  real change  change margin  verdict  caveat
        J12  Pneumonia               750              284  0.750  0.466 to 1.034          -50            294  unclear
        F01  Dementia                750              299  1.500  0.902 to 2.098         +350            311  rise

        """,
    }

    outcome = run_command("s --only margins --csv --min-pairs 5 --confidence 99")
    expect outcome.exit_code == 0 and outcome.stderr.ends_with("Margins are at 99% confidence.\n")
    expect outcome.stdout == """
      new,title,parent,restated low,restated high,sampling margin,ratio low,ratio high,interval low,interval high,real change low,real change high,change margin,verdict,caveat
      "J12","Pneumonia","","750","750","373","0.750","0.750","0.377","1.123","-50","-50","386","unclear",""
      F01,Dementia,,750,750,393,1.500,1.500,0.714,2.286,350,350,408,unclear,

      """
  })
}

test "the confidence is 90, 95 or 99, and changes no other table" with scenarios {
  respiratory.run(() => {
    for level in ["80", "0.95", "95%", "095", "ninety"] {
      expect run_command("s --only margins --confidence {level}") == CommandResult {
        exit_code: 2,
        stderr: "causebridge: --confidence has to be one of 90, 95, 99 (see --help)\n",
      }
    }

    expect run_command("s --only jumps --confidence 99") == run_command("s --only jumps")
  })
}

test "a pooled category's margin allows for the rate that its pool lent it" with scenarios {
  study = SmallStudy {
    old_list: "INF,Infections,\nTB,Tuberculosis,INF\nSEP,Septicemia,INF\nHEP,Hepatitis,INF\n",
    new_list: "A,Infections,,\nA15,Tuberculosis,A,TB\nA41,Sepsis,A,SEP\nB15,Hepatitis,A,HEP\n",
    sheets: in_batches([("TB", "A15", 3), ("TB", "A41", 1), ("SEP", "A41", 6)]),
    old_counts: "1998,TB,700\n1998,SEP,200\n1998,HEP,100\n",
    new_counts: "1999,A15,300\n1999,A41,290\n1999,B15,90\n",
  }

  study.run(() => {
    expect run_command("s --only margins --min-pairs 10") == CommandResult {
      stdout: """
        Margins from 1998 to 1999
        =========================
        Sheets coded by both teams: 10. Unpaired, and left out of all proportions: 0.
        Margins are at 95% confidence.

        new  title         parent  restated  sampling margin  ratio        interval  real change  change margin  verdict  caveat
        A    Infections               1,000              156  1.000  0.844 to 1.156         -320            176  fall     pooled
        A15  Tuberculosis  A            630              161  0.900  0.670 to 1.130         -330            172  fall     pooled
        A41  Sepsis        A            280              176  1.400  0.520 to 2.280          +10            182  unclear  pooled
        B15  Hepatitis     A             90              145  0.900  0.000 to 2.350            0            147  unclear  pooled

        """,
    }
  })
}

test "a split category's margins follow the pairs, and its parts have no ratio" with scenarios {
  study = SmallStudy {
    old_list: "INF,Infections,\nTB,Tuberculosis,INF\nSEP,Septicemia,INF\nHEP,Hepatitis,INF\n",
    new_list: """
      A15,Tuberculosis,,TB
      A41,Sepsis,,SEP
      B,Hepatitis,,HEP
      B15,Hepatitis A,B,
      B16,Hepatitis B,B,
      """,
    sheets: in_batches([("TB", "A15", 5), ("HEP", "B15", 3), ("HEP", "B16", 2)]),
    old_counts: "1998,TB,100\n1998,HEP,200\n",
    new_counts: "1999,A15,140\n1999,B15,95\n1999,B16,5\n",
  }

  study.run(() => {
    expect run_command("s --only margins --min-pairs 10 --confidence 90") == CommandResult {
      stdout: """
        Margins from 1998 to 1999
        =========================
        Sheets coded by both teams: 10. Unpaired, and left out of all proportions: 0.
        Margins are at 90% confidence.

        new  title         parent  restated  sampling margin  ratio        interval  real change  change margin  verdict  caveat
        A15  Tuberculosis               150               71  1.500  0.790 to 2.210          -10             77  unclear  pooled and 300 unplaced
        B    Hepatitis                  150               71  0.750  0.395 to 1.105          -50             76  unclear  pooled and 300 unplaced
        B15  Hepatitis A   B             90               67                                  +5             71  unclear  pooled and 300 unplaced
        B16  Hepatitis B   B             60               62                                 -55             63  unclear  pooled and 300 unplaced

        """,
    }
  })
}

test "unsupported deaths and unlinked causes can leave a change unclear" with scenarios {
  study = SmallStudy {
    old_list: "PNE,Pneumonia,\nMAT,Maternal causes,\nTET,Tetanus,\nMEA,Measles,\n",
    new_list: """
      J12,Pneumonia,,PNE
      O00,Maternal causes,,MAT
      A33,Tetanus,,TET
      B05,Measles,,MEA
      A90,Dengue,,
      """,
    sheets: in_batches([("PNE", "J12", 5), ("MAT", "O00", 1), ("TET", "J12", 1), ("", "A90", 1)]),
    old_counts: "1998,PNE,100\n1998,MAT,31\n1998,TET,200\n1998,MEA,10\n",
    new_counts: "1999,J12,20\n1999,O00,40\n1999,A33,3\n1999,B05,60\n1999,A90,500\n",
  }

  study.run(() => {
    expect run_command("s --only margins --min-pairs 5") == CommandResult {
      stdout: """
        Margins from 1998 to 1999
        =========================
        Sheets coded by both teams: 7. Unpaired, and left out of all proportions: 1.
        Old categories whose deaths are unsupported, and not restated: MAT, TET, MEA.
        Margins are at 95% confidence.

        new  title            parent    restated  sampling margin           ratio        interval  real change  change margin  verdict  caveat
        J12  Pneumonia                100 to 300               26  1.000 to 3.000  0.740 to 3.260  -280 to -80             44  fall     200 unsupported
        O00  Maternal causes             0 to 31                0  0.000 to 1.000  0.000 to 1.000    +9 to +40             17  unclear  31 unsupported
        A33  Tetanus                    0 to 200                0  0.000 to 1.000  0.000 to 1.000   -197 to +3             28  unclear  200 unsupported
        B05  Measles                     0 to 10                0  0.000 to 1.000  0.000 to 1.000   +50 to +60             16  rise     10 unsupported
        A90  Dengue                            0                0                                         +500             44  unclear  unlinked

        """,
    }
  })
}

test "a verdict goes by the margin as it's printed" with scenarios {
  study = SmallStudy {
    old_list: "PNE,Pneumonia,\nBRO,Bronchitis,\nDEM,Dementia,\nSTR,Stroke,\n",
    new_list: "J12,Pneumonia,,PNE\nJ40,Bronchitis,,BRO\nF01,Dementia,,DEM\nI64,Stroke,,STR\n",
    sheets: in_batches([
      ("PNE", "J12", 8),
      ("BRO", "J40", 8),
      ("DEM", "F01", 8),
      ("STR", "I64", 8),
      ("PNE", "", 2),
      ("", "J40", 1),
    ]),
    old_counts: "1998,PNE,1000\n1998,BRO,1000\n1998,DEM,1000\n1998,STR,1000\n",
    new_counts: "1999,J12,1207\n1999,J40,1209\n1999,F01,796\n1999,I64,795\n",
  }

  study.run(() => {
    outcome = run_command("s --only margins --csv --min-pairs 8")
    expect outcome.exit_code == 0 and outcome.stderr.ends_with("Margins are at 95% confidence.\n")
    expect outcome.stdout == """
      new,title,parent,restated low,restated high,sampling margin,ratio low,ratio high,interval low,interval high,real change low,real change high,change margin,verdict,caveat
      J12,Pneumonia,,1000,1000,186,1.000,1.000,0.814,1.186,207,207,207,unclear,
      J40,Bronchitis,,1000,1000,186,1.000,1.000,0.814,1.186,209,209,208,rise,
      "F01","Dementia","","1000","1000","186","1.000","1.000","0.814","1.186","-204","-204","204","unclear",""
      "I64","Stroke","","1000","1000","186","1.000","1.000","0.814","1.186","-205","-205","204","fall",""

      """
  })
}

test "the margins come last, and are exact for hundreds of millions of deaths" with scenarios {
  study = SmallStudy {
    old_list: "PNE,Pneumonia,\nBRO,Bronchitis,\n",
    new_list: "J,Respiratory,,\nJ12,Pneumonia,J,PNE\nJ40,Bronchitis,J,BRO\n",
    sheets: in_batches([
      ("PNE", "J12", 4),
      ("PNE", "J40", 4),
      ("BRO", "J12", 2),
      ("BRO", "J40", 6),
      ("BRO", "", 1),
    ]),
    old_counts: "1998,PNE,600000000\n1998,BRO,0\n",
    new_counts: "1999,J12,300000000\n1999,J40,100000000\n",
  }

  study.run(() => {
    expect run_command("s --min-pairs 8") == CommandResult {
      stdout: """
        Unpaired sheets
        ===============
        Sheets coded by both teams: 16. Unpaired, and left out of all proportions: 1.

        id  coded by       old  new
        17  old team only  BRO

        Support for each old category
        =============================
        A category with fewer than 8 pairs is pooled with its parent. If no pool gets that many, it's unsupported.

        old  title       pairs  support  pool  pool pairs
        PNE  Pneumonia       8  own      PNE            8
        BRO  Bronchitis      8  own      BRO            8

        Flows from old categories to new ones
        =====================================
        Sheets coded by both teams: 16. Unpaired, and left out of all proportions: 1.

        old  old title   support  new  new title   pairs  percent  stayed
        PNE  Pneumonia   own      J12  Pneumonia       4     50.0       4
        PNE  Pneumonia   own      J40  Bronchitis      4     50.0       0
        BRO  Bronchitis  own      J12  Pneumonia       2     25.0       0
        BRO  Bronchitis  own      J40  Bronchitis      6     75.0       6

        Earlier counts, restated under the new list
        ===========================================
        Sheets coded by both teams: 16. Unpaired, and left out of all proportions: 1.

        new  title                 1998
        J12  Pneumonia      300,000,000
        J40  Bronchitis     300,000,000
             (unsupported)            0
             (total)        600,000,000

        Jumps from 1998 to 1999
        =======================
        Sheets coded by both teams: 16. Unpaired, and left out of all proportions: 1.

        new  title        parent       before        after          jump      recoding   real change  explained %  caveat
        J    Respiratory          600,000,000  400,000,000  -200,000,000             0  -200,000,000          0.0
        J12  Pneumonia    J       600,000,000  300,000,000  -300,000,000  -300,000,000             0        100.0
        J40  Bronchitis   J                 0  100,000,000  +100,000,000  +300,000,000  -200,000,000        300.0

        Margins from 1998 to 1999
        =========================
        Sheets coded by both teams: 16. Unpaired, and left out of all proportions: 1.
        Margins are at 95% confidence.

        new  title        parent     restated  sampling margin  ratio        interval   real change  change margin  verdict  caveat
        J    Respiratory          600,000,000      111,565,156  1.000  0.814 to 1.186  -200,000,000    111,565,173  fall
        J12  Pneumonia    J       300,000,000      185,941,926  0.500  0.190 to 0.810             0    185,941,933  unclear
        J40  Bronchitis   J       300,000,000      185,941,926                         -200,000,000    185,941,931  fall

        """,
    }
  })
}
