// The deaths that the sample can't place, and that a verdict has to exceed.
import server/scenarios { CommandResult, run_command }
import ../small_study { SmallStudy, in_batches }

test "pooling with a split category gives no verdict that the sample can't settle" with scenarios {
  study = SmallStudy {
    old_list: "INF,Infections,\nTB,Tuberculosis,INF\nHEP,Hepatitis,INF\n",
    new_list: "T,Tuberculosis,,TB\nA,Hepatitis A,,HEP\nB,Hepatitis B,,HEP\n",
    sheets: in_batches([("TB", "T", 1), ("HEP", "A", 10), ("HEP", "B", 9)]),
    old_counts: "1998,TB,1000\n1998,HEP,1000\n",
    new_counts: "1999,T,1000\n1999,A,500\n1999,B,500\n",
  }

  study.run(() => {
    expect run_command("s --only margins") == CommandResult {
      stdout: """
        Margins from 1998 to 1999
        =========================
        Sheets coded by both teams: 20. Unpaired, and left out of all proportions: 0.
        Margins are at 95% confidence.

        new  title         parent  restated  sampling margin  ratio        interval  real change  change margin  verdict  caveat
        T    Tuberculosis               100              240  0.100  0.000 to 0.340         +900            249  unclear  pooled and 2,000 unplaced
        A    Hepatitis A              1,000              418  1.000  0.582 to 1.418         -500            425  unclear  pooled and 2,000 unplaced
        B    Hepatitis B                900              416  0.900  0.484 to 1.316         -400            423  unclear  pooled and 2,000 unplaced

        """,
    }
  })
}

test "a heading's own deaths leave its pool's unplaced, and a larger change still shows"
    with scenarios {
  study = SmallStudy {
    old_list: """
      ALL,All causes,
      INF,Infections,ALL
      TB,Tuberculosis,INF
      SEP,Septicemia,INF
      MAT,Maternal causes,ALL
      SUI,Suicide,ALL
      """,
    new_list: """
      I,Infections,,INF
      T,Tuberculosis,I,TB
      S,Sepsis,I,SEP
      M,Maternal causes,,MAT
      U,Suicide,,SUI
      """,
    sheets: in_batches([("TB", "T", 20), ("SEP", "S", 20), ("MAT", "M", 10), ("SUI", "U", 10)]),
    old_counts: "1998,INF,1000\n1998,TB,5000\n1998,SEP,5000\n1998,MAT,30\n1998,SUI,300\n",
    new_counts: "1999,I,1000\n1999,T,5000\n1999,S,5000\n1999,M,30\n1999,U,3000\n",
  }

  study.run(() => {
    expect run_command("s --only margins --csv").stdout.lines()[1..] == [
      "I,Infections,,10000,10000,615,0.909,0.909,0.853,0.965,1000,1000,678,unclear,pooled and 1330 unplaced",
      "T,Tuberculosis,I,5000,5000,435,1.000,1.000,0.913,1.087,0,0,477,unclear,",
      "S,Sepsis,I,5000,5000,435,1.000,1.000,0.913,1.087,0,0,477,unclear,",
      `"M","Maternal causes","","530","530","217","17.667","17.667","10.433","24.900","-500","-500","222","unclear","pooled and 1330 unplaced"`,
      "U,Suicide,,800,800,217,2.667,2.667,1.943,3.390,2200,2200,248,rise,pooled and 1330 unplaced",
    ]
  })
}

const under_one_heading = "I,Infections,,\nT,Tuberculosis,I,TB\nS,Sepsis,I,SEP\n"

test "sheets that are coarser than the counts give no rise" with scenarios {
  study = SmallStudy {
    old_list: "TB,Tuberculosis,\nSEP,Septicemia,\n",
    new_list: under_one_heading,
    sheets: in_batches([("TB", "I", 40), ("SEP", "I", 40)]),
    old_counts: "1998,TB,600\n1998,SEP,1000\n",
    new_counts: "1999,T,600\n1999,S,1000\n",
  }

  study.run(() => {
    expect run_command("s --only margins --csv").stdout.lines()[1..] == [
      "I,Infections,,1600,1600,54,1.000,1.000,0.966,1.034,0,0,123,unclear,",
      "T,Tuberculosis,I,0,0,0,0.000,0.000,0.000,0.000,600,600,48,unclear,1600 unplaced",
      "S,Sepsis,I,0,0,0,0.000,0.000,0.000,0.000,1000,1000,62,unclear,1600 unplaced",
    ]

    expect run_command("s --only jumps").stdout.count("  1,600 unplaced\n") == 2
  })
}

test "a rise has to exceed the margin plus what its heading has no later count for" with scenarios {
  study = SmallStudy {
    old_list: "TB,Tuberculosis,\nSEP,Septicemia,\n",
    new_list: under_one_heading,
    sheets: in_batches([("TB", "T", 19), ("TB", "I", 1), ("SEP", "S", 19), ("SEP", "I", 1)]),
    old_counts: "1998,TB,1000\n1998,SEP,1000\n",
    new_counts: "1999,I,40\n1999,T,1160\n1999,S,1161\n",
  }

  study.run(() => {
    expect run_command("s --only margins --csv").stdout.lines()[1..] == [
      "I,Infections,,2000,2000,123,1.000,1.000,0.939,1.062,361,361,179,rise,",
      "T,Tuberculosis,I,950,950,120,0.950,0.950,0.830,1.070,210,210,150,unclear,60 unplaced",
      "S,Sepsis,I,950,950,120,0.950,0.950,0.830,1.070,211,211,150,rise,60 unplaced",
    ]
  })
}
