// Parent links that apply over periods of time, and form a forest on every date.

pub module
