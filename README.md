# hierarchy
A Stet package for parent links that apply over periods of time. SPEC.md describes it.
