// The tables `support` and `flows`: how thin categories are pooled, and where a pool's pairs went.
import server/scenarios { run_command }
import ../small_study { respiratory }

test "each old category stands alone, is pooled or is unsupported" with scenarios {
  respiratory.run(() => {
    expect run_command("s --min-pairs 3 --only support --csv").stdout == """
      old,title,pairs,support,pool,pool pairs
      R,Respiratory,0,pooled,R,3
      R1,Pneumonia,4,own,R1,4
      R2,Asthma,2,pooled,R,3
      R3,Influenza,1,pooled,R,3
      D,Dementia,3,own,D,3
      X,Anthrax,1,unsupported,,

      """
    expect run_command("s --only support").stdout.contains("fewer than 20 pairs")
  })
}

test "flows are measured for each pool" with scenarios {
  respiratory.run(() => {
    expect run_command("s --min-pairs 3 --only flows --csv").stdout == """
      old,old title,support,new,new title,pairs,percent,stayed
      R,Respiratory,pooled,J1,Pneumonia,1,33.3,0
      R,Respiratory,pooled,J2,Other respiratory,2,66.7,2
      R1,Pneumonia,own,J1,Pneumonia,3,75.0,3
      R1,Pneumonia,own,F,Dementia,1,25.0,0
      D,Dementia,own,F,Dementia,3,100.0,3

      """
  })
}
