# multikey
A map in which each entry holds a whole set of keys or none of them. Stronger entries displace weaker ones, which return when their keys come free.
