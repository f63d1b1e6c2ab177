import cli
import io
import system
import ./bridge
import ./findings
import ./layout { Style }
import ./margins { Confidence }
import ./report
import ./strays
import ./study { BadInput, Study }

// Separates real changes in causes of death from changes in how they're coded.
// STUDY is a folder with these CSV files, which have these columns:
//   old-list.csv                    code, title, parent
//   new-list.csv                    code, title, parent, was
//   old-sheets.csv, new-sheets.csv  id, cause
//   old-counts.csv, new-counts.csv  year, cause, deaths
data Options {
  folder: cli.File,
  min_pairs: bridge.MinPairs = 20,  // the fewest paired cases that proportions may rest on
  min_flow: strays.MinFlow = 1,  // in each flow, leave out the pairs that moved, if under N
  confidence: Confidence = :ninety_five,  // the margins' confidence, in percent
  only: Section?,  // print just this table
  csv: Bool,  // print that table as CSV, and its notes on standard error
} where only is not none or not csv, "--csv needs --only, to say which table"

Options is cli.Cli {
  folder as "STUDY", confidence as "--confidence N", only as "--only"
}

type Section = unpaired | support | flows | restated | jumps | margins

fn Options.shows(self, section: Section) -> Bool { @only is none or @only == section }

// `support` depends on `was` only through the strays, which can change its pools.
fn Options.reads_was(self) -> Bool {
  match @only {
    some(:unpaired) => false
    some(:support) => @min_flow > 1
    else => true
  }
}

// Prints nothing until all the input has been read and found sound.
fn run(options: Options) {
  study = Study.load(options.folder.path(), options.reads_was())
  sifted =
    strays.sift(study.old_list, study.was, study.pairing.pairs, options.min_pairs, options.min_flow)
  style: Style = if options.csv { :csv } else { :terminal }
  var tables = List<layout.Table>()
  if options.shows(:unpaired) { tables.push(report.unpaired(study)) }
  if options.shows(:support) { tables.push(report.support(study, sifted, style)) }
  if options.shows(:flows) { tables.push(report.flows(study, sifted, style)) }
  if options.shows(:restated) {
    restatement = findings.restate_years(study, sifted, study.old_years())
    tables.push(report.restated(study, sifted, restatement, style))
  }

  if options.shows(:jumps) or options.shows(:margins) {
    compared = findings.compare(study, sifted, study.changeover())
    notes = report.comparison_notes(study, sifted, compared)
    if options.shows(:jumps) {
      tables.push(report.explained_jumps(study, compared, notes, style))
    }

    if options.shows(:margins) {
      assessed = findings.assess(study, sifted, compared, options.confidence)
      tables.push(report.margins_of_error(study, compared, assessed, notes, style))
    }
  }

  if options.csv {
    io.print_error(tables[0].notes_text().trim_end())
    io.with_stdout(add => add(tables[0].to_csv()))
  } else {
    io.with_stdout(add => add(tables.map(each => each.to_text()).join("\n")))
  }
}

fn main() -> u8 {
  options = cli.read<Options>("causebridge") catch e { return cli.report(e) }
  run(options) catch failure {
    return match failure {
      BadInput(e) => io.report(1, "causebridge: {system.unquoted_line(e.message)}")
      io.Error(e) => io.report(3, "causebridge: the output is incomplete: {e}")
    }
  }

  0
}
