// Compares the recent mix of categories in a stream against a reference, and names the categories
// responsible when the difference is both large and significant.

pub module
