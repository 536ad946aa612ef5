// A shorthand for examples in which each letter is an item, so that "AB" is a pool of two and "" is
// a blank.

import pools { PoolResult }
import ./helpers { result_of }

pub fn letters(text: Str) -> List<Char> { text.char_list() }

pub fn passed(text: Str) -> PoolResult<Char> { result_of(letters(text), has_failed: false) }
pub fn failed(text: Str) -> PoolResult<Char> { result_of(letters(text), has_failed: true) }
