// Tells a real change from what chance could explain.
import cli
import ./jumps { Jump, Span }
import ./sampling { Variance, variance_unit }

// The multiplier is in thousandths.
pub table Confidence | percent: Int | multiplier: Int {
  ninety             | 90           | 1645
  ninety_five        | 95           | 1960
  ninety_nine        | 99           | 2576
}

pub Confidence is cli.Cli { ninety as "90", ninety_five as "95", ninety_nine as "99" }

pub type Verdict = rise | fall | unclear

// What chance does to a row of the jumps. The margins and the interval are in deaths.
pub data Margins {
  sampling: Int,   // For the restated count.
  interval: Span,  // The restated count, give or take that margin.
  change: Int,     // For the real change, which also has the chance in the two years' counts.
  verdict: Verdict,
}

pub fn assess(jump: Jump, variance: Variance, confidence: Confidence) -> Margins {
  restated = jump.restated_range()
  sampling = margin(variance, confidence)
  change = margin(variance + Variance(restated.high + jump.after) * variance_unit, confidence)
  Margins {
    sampling,
    interval: Span { low: max(restated.low - sampling, 0), high: restated.high + sampling },
    change,
    verdict: verdict(jump, change),
  }
}

// The multiplier times the square root of the variance, to the nearest death.
fn margin(variance: Variance, confidence: Confidence) -> Int {
  // Twice the margin, rounded down, is enough to tell which way to round.
  scaled = variance * 4 * confidence.multiplier * confidence.multiplier
  twice = Int(scaled / (variance_unit * 1_000_000)).isqrt()
  (twice + 1) / 2
}

fn verdict(jump: Jump, change_margin: Int) -> Verdict {
  if not jump.is_linked { return :unclear }
  if jump.real_change().low > change_margin { return :rise }
  if jump.real_change().high < -change_margin { :fall } else { :unclear }
}
