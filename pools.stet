// Finds a few faulty items among many by testing them in pools, where a pool fails if any of its
// members is faulty.

pub module
