// Parent links that apply over periods of time, and form a forest on every date.

pub module

import ./history
import ./period as periods

pub type Period<Time> = periods.Period<Time>
pub type EmptyPeriod = periods.EmptyPeriod
pub type Place<Id> = history.Place<Id>
