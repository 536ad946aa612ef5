# pools

A Stet package that finds a few faulty items among many, by testing them in random overlapping pools.
