// Sets up a study for a test that runs the real main on a simulated machine.
import server/scenarios { CommandResult, write_file }
import ./main

// The rows of each team's file.
pub data SheetRows { old_team: Text, new_team: Text }

// The rows of each file, without its header. A file of counts that isn't given doesn't exist.
pub data SmallStudy {
  old_list: Text,
  new_list: Text,
  sheets: SheetRows,
  old_counts: Text? = none,
  new_counts: Text? = none,
  new_list_header: Text = "code,title,parent,was",
  old_counts_header: Text = "year,cause,deaths",
}

// Numbers the sheets from 1. Each batch is an old code, a new code, and how many sheets have both.
pub fn in_batches(batches: [(Str, Str, Int)]) -> SheetRows {
  var rows = SheetRows { old_team: "", new_team: "" }, id = 0
  for (old_code, new_code, copies) in batches {
    for _ in 0..copies {
      id += 1
      rows.old_team.add("{id},{old_code}\n")
      rows.new_team.add("{id},{new_code}\n")
    }
  }

  rows
}

// Runs a scene on a machine that has this study in the folder s.
pub fn SmallStudy.run(self, scene: fn()) {
  scenarios.run(main.main, autostart: false, () => {
    @write()
    scene()
  })
}

pub fn SmallStudy.write(self) {
  write_file("s/old-list.csv", "code,title,parent\n{@old_list}")
  write_file("s/new-list.csv", "{@new_list_header}\n{@new_list}")
  write_file("s/old-sheets.csv", "id,cause\n{@sheets.old_team}")
  write_file("s/new-sheets.csv", "id,cause\n{@sheets.new_team}")
  if @old_counts is some(rows) {
    write_file("s/old-counts.csv", "{@old_counts_header}\n{rows}")
  }

  if @new_counts is some(rows) { write_file("s/new-counts.csv", "year,cause,deaths\n{rows}") }
}

pub fn refusal(message: Str) -> CommandResult {
  CommandResult { exit_code: 1, stderr: "causebridge: {message}\n" }
}

// With `--min-pairs 3`, this has categories that stand alone, are pooled and are unsupported.
pub const respiratory = SmallStudy {
  old_list: """
    R,Respiratory,
    R1,Pneumonia,R
    R2,Asthma,R
    R3,Influenza,R
    D,Dementia,
    X,Anthrax,
    """,
  new_list: """
    J,Respiratory,,
    J1,Pneumonia,J,R1
    J2,Other respiratory,J,R2;R3
    F,Dementia,,D
    A,Anthrax,,X
    """,
  sheets: SheetRows {
    old_team: "1,R1\n2,R1\n3,R1\n4,R1\n5,R2\n6,R2\n7,R3\n8,D\n9,D\n10,D\n11,X\n12,X\n13,\n",
    new_team: "14,J1\n11,A\n10,F\n9,F\n8,F\n7,J1\n6,J2\n5,J2\n4,F\n3,J1\n2,J1\n1,J1\n",
  },
  old_counts: "1998,R1,1000\n1998,R2,60\n1998,R3,40\n1998,D,200\n1998,X,7\n1997,R1,10\n",
  new_counts: "1999,J1,800\n1999,J2,100\n1999,F,500\n1999,A,2\n2000,F,1\n",
}

pub const respiratory_note =
  "Sheets coded by both teams: 11. Unpaired, and left out of all proportions: 3."

// With `--min-pairs 5`, the infections are pooled, and all their pairs stayed.
pub const infections = SmallStudy {
  old_list: """
    INF,Infections,
    TB,Tuberculosis,INF
    SEP,Septicemia,INF
    HEP,Hepatitis,INF
    PNE,Pneumonia,
    """,
  new_list: """
    A,Infections,,
    A15,Tuberculosis,A,TB
    A41,Sepsis,A,SEP
    B15,Hepatitis,A,HEP
    J12,Pneumonia,,PNE
    """,
  sheets: in_batches([("TB", "A15", 2), ("SEP", "A41", 3)]),
  old_counts: "1998,TB,100\n1998,SEP,10\n",
}

// This has one category, which stands alone with `--min-pairs 5`.
pub const tuberculosis = SmallStudy {
  old_list: "TB,Tuberculosis,\n",
  new_list: "T,Tuberculosis,,TB\n",
  sheets: in_batches([("TB", "T", 5)]),
  old_counts: "1998,TB,10\n",
  new_counts: "1999,T,12\n",
}
