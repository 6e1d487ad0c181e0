// A map in which each entry holds a whole set of keys or none of them.

pub module
