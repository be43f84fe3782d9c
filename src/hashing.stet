// The hash that the searches for moves compare cells and rows by.

// Adds a number to a hash.
pub fn mix(hash: u64, number: u64) -> u64 {
  (hash.rotate_left(23) ^ number) *% 0x9e37_79b9_7f4a_7c15
}

pub fn hash_of(numbers: [u64]) -> u64 { hash_by(numbers, number => number) }

pub inline fn hash_by<T>(items: [T], number_of: fn(T) -> u64) -> u64 {
  var hash: u64 = 0
  for item in items { hash = mix(hash, number_of(item)) }
  hash
}
