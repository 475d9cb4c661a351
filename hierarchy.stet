// Parent links that apply over periods of time, and form a forest on every date.

pub module

import ./period as periods

pub type Period<Time> = periods.Period<Time>
pub type EmptyPeriod = periods.EmptyPeriod
