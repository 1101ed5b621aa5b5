// Compares the recent mix of categories in a stream against a reference, and names the categories
// responsible when the difference is both large and significant.

pub module

import ./mix

pub type Mix<C: Key + Copy + Owned> = mix.Mix<C>
pub type CountError = mix.CountError
