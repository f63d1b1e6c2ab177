// Tells a real change from what chance could explain.
import cli
import ./jumps { Jump, Range }
import ./sampling { Variance, variance_unit }

// The multiplier is in thousandths.
pub table Confidence | percent: Int | multiplier: Int {
  ninety             | 90           | 1645
  ninety_five        | 95           | 1960
  ninety_nine        | 99           | 2576
}

pub Confidence is cli.Cli { ninety as "90", ninety_five as "95", ninety_nine as "99" }

pub type Verdict = rise | fall | unclear

// What chance does to a row of the jumps. The margins and the interval are in deaths.
pub data Margins {
  sampling: Int,    // For the restated count.
  interval: Range,  // The restated count, give or take that margin.
  change: Int,      // For the real change, which also has the chance in the two years' counts.
  verdict: Verdict,
}

// The claims have their own unit and multipliers, so that a slip in the code's can't loosen them.
const trillion = 1_000_000_000_000

// Whether a margin is the multiplier times the root of a variance in trillionths, to the nearest
// death. All three sides are in halves of a thousandth, and squared.
spec fn is_margin(margin: Int, variance: Int, confidence: Confidence) -> Bool {
  squared = match confidence {
    :ninety => 3290 * 3290 * variance
    :ninety_five => 3920 * 3920 * variance
    :ninety_nine => 5152 * 5152 * variance
  }

  below = max(2000 * margin - 1000, 0)
  above = 2000 * margin + 1000
  margin >= 0 and below * below * trillion <= squared < above * above * trillion
}

pub fn assess(jump: Jump, variance: Variance, confidence: Confidence) -> Margins {
  spec most = jump.restated + jump.range_width
  claim is_margin(result.sampling, variance, confidence)
  claim is_margin(result.change, variance + (most + jump.after) * trillion, confidence)
  claim result.interval.low == max(jump.restated - result.sampling, 0)
    and result.interval.high == most + result.sampling

  claim (result.verdict is :rise)
    == (jump.is_linked and jump.after - most > result.change + jump.unplaced)
  claim (result.verdict is :fall)
    == (jump.is_linked and jump.after - jump.restated < -(result.change + jump.unplaced))

  // No verdict could be undone by learning where the unsupported and unplaced deaths belong, and
  // none is given for a cause whose earlier deaths nothing measured.
  claim result.verdict is :unclear or jump.is_linked
  claim result.verdict is :unclear or every belonging in 0..=jump.range_width {
    (jump.after - (jump.restated + belonging)).abs() > result.change + jump.unplaced
  }

  restated = jump.restated_range()
  sampling = margin(variance, confidence)
  change = margin(variance + Variance(restated.high + jump.after) * variance_unit, confidence)
  Margins {
    sampling,
    interval: Range { low: max(restated.low - sampling, 0), high: restated.high + sampling },
    change,
    verdict: verdict(jump, change),
  }
}

// The multiplier times the square root of the variance, to the nearest death.
fn margin(variance: Variance, confidence: Confidence) -> Int {
  claim is_margin(result, variance, confidence)

  // Twice the margin, rounded down, is enough to tell which way to round.
  scaled = variance * 4 * confidence.multiplier * confidence.multiplier
  twice = Int(scaled / (variance_unit * 1_000_000)).isqrt()
  (twice + 1) / 2
}

fn verdict(jump: Jump, change_margin: Int) -> Verdict {
  if not jump.is_linked { return :unclear }
  threshold = change_margin + jump.unplaced
  if jump.real_change().low > threshold { return :rise }
  if jump.real_change().high < -threshold { :fall } else { :unclear }
}
