// Works out the figures for the tables `restated`, `jumps` and `margins`, and which categories
// their notes name. report.stet puts them into words.
import ./bridge { Bridge }
import ./classification { Cause }
import ./counts { Year, likely_subtotals }
import ./jumps { Changeover, Jump }
import ./margins { Confidence, Margins }
import ./restate { Restated, restate }
import ./sampling
import ./strays { Sifted }
import ./study { Study }

pub data RestatedYear { number: Int, counts: Restated }

// The earlier years under the new list.
pub data Restatement {
  years: List<RestatedYear>,
  unsupported: Set<Cause>,    // The unsupported categories that have deaths.
  old_subtotals: Set<Cause>,  // The headings whose counts look like subtotals.
}

// The years on each side of the change.
pub data Comparison {
  years: Changeover,
  rows: List<(Cause, Jump)>,  // The new causes that have deaths in either year, under either list.
  unsupported: Set<Cause>,
  dropped: Set<Cause>,  // The old categories that have deaths, and that no new cause continues.
  old_subtotals: Set<Cause>,
  new_subtotals: Set<Cause>,
}

// `margins` has an entry for each row of a comparison.
pub data Assessment { confidence: Confidence, margins: List<Margins> }

pub fn restate_years(study: Study, sifted: Sifted, years: [Year]) -> Restatement {
  Restatement {
    years: years.map(year => RestatedYear {
      number: year.number,
      counts: restate(sifted.measured, year.deaths, study.new_list),
    }),
    unsupported: unsupported_with_deaths(sifted.measured, years),
    old_subtotals: likely_subtotals(study.old_list, years),
  }
}

pub fn compare(study: Study, sifted: Sifted, years: Changeover) -> Comparison {
  heirs_of = study.was.heirs_of
  explained = jumps.explain(sifted.measured, study.old_list, study.new_list, heirs_of, years)
  var rows = List<(Cause, Jump)>()
  for cause, jump in explained {
    if jump.before > 0 or jump.restated > 0 or jump.after > 0 { rows.push((cause, jump)) }
  }

  // A code that was forgotten in the `was` column would show as a jump that recoding explains.
  var dropped = Set<Cause>()
  for cause, deaths in years.before.deaths {
    if deaths > 0 and heirs_of[cause].is_empty() { dropped.add(cause) }
  }

  Comparison {
    years,
    rows,
    unsupported: unsupported_with_deaths(sifted.measured, [years.before]),
    dropped,
    old_subtotals: likely_subtotals(study.old_list, [years.before]),
    new_subtotals: likely_subtotals(study.new_list, [years.after]),
  }
}

pub fn assess(
  study: Study,
  sifted: Sifted,
  compared: Comparison,
  confidence: Confidence,
) -> Assessment {
  variances = sampling.variances(sifted.measured, compared.years.before.deaths, study.new_list)
  found = compared.rows.map(((cause, jump)) => margins.assess(jump, variances[cause], confidence))
  Assessment { confidence, margins: found }
}

fn unsupported_with_deaths(measured: Bridge, years: [Year]) -> Set<Cause> {
  var found = Set<Cause>()
  for cause, pool in measured.pool_of {
    if pool is none and years.any(year => year.deaths[cause] > 0) { found.add(cause) }
  }

  found
}
