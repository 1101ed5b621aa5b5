// Compares the recent mix of categories in a stream against a reference, and names the categories
// responsible when the difference is both large and significant.

pub module

import ./mix
import ./movers
import ./numbers
import ./pooling
import ./report
import ./significance
import ./turnover

pub type Mix<C: Key + Copy + Owned> = mix.Mix<C>
pub type CountError = mix.CountError

pub type Thresholds = report.Thresholds
pub type Positive = numbers.Positive
pub type Fraction = numbers.Fraction
pub type Level = report.Level

pub type Report<C> = report.Report<C>
pub type Verdict = report.Verdict
pub type Mover<C> = movers.Mover<C>
pub type Group<C> = pooling.Group<C>
pub type Tally<C> = turnover.Tally<C>
pub type Counts = significance.Counts

// Compares two mixes that have already been counted.
pub fn compare<C: Key + Copy + Owned>(
  reference: Mix<C>,
  recent: Mix<C>,
  thresholds: Thresholds = Thresholds {},
) -> Report<C> {
  report.compare(reference, recent, thresholds)
}
