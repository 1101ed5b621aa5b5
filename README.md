# drift

A Stet package that compares the recent mix of categories in a stream against a reference.
