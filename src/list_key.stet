// The key that a list is stored under. For each item, it has the item's shape, and the numbers that
// the list gives to the item's variables.
import leb128
import ./shape_table { Shape }

part proofs/list_key

pub spec data Part { shape: Shape, numbers: List<u64> }

// Lists that differ in an item's shape, or in the number of any variable, never get one key.
pub proof fn keys_differ(first: [Part], second: [Part]) {
  decreases first.size
  claim if key_of(first) == key_of(second) { first == second }

  if first.size > 0 and second.size > 0 {
    part_is_told_apart(first[0], key_of(first[1..]), second[0], key_of(second[1..]))
    keys_differ(first[1..], second[1..])
  }
}

// Adds an item that uses these locals, to the key of a list that has numbered those.
pub inline fn put_item(edit key: List<u8>, shape: Shape, used: [u32], numbered: [u32]) {
  proved require is_rising(numbered) and every local in used { numbered.has(local) }
  claim key == old key + part_bytes(Part { shape, numbers: numbers_of(used, numbered) })

  key.put_le32(u32(shape))
  put_numbers(edit key, used, numbered)
}

// Writes where in `numbered` each of `used` is, as runs of a length and a first number, and then a
// 0. With a number for each variable, a deep nest of lets would take quadratic space.
inline fn put_numbers(edit key: List<u8>, used: [u32], numbered: [u32]) {
  proved require is_rising(numbered) and every local in used { numbered.has(local) }
  spec numbers = numbers_of(used, numbered)
  claim key == old key + runs(numbers)

  var at = 0
  while at < used.size {
    invariant 0 <= at <= used.size and key + runs(numbers[at..]) == old key + runs(numbers)

    first = numbered.partition_point(local => local < used[at])
    prove numbers[at] == first
    var length = 1
    while at + length < used.size and used[at + length] == numbered[first + length] { length += 1 }

    proof run_length_is(numbers[at..], length)
    leb128.put(edit key, u64(length))
    leb128.put(edit key, u64(first))
    at += length
  }

  key.push(0)
}

pub spec fn is_rising(locals: [u32]) -> Bool {
  every at in 0..locals.size {
    every earlier in 0..at { locals[earlier] < locals[at] }
  }
}

pub spec fn numbers_of(used: [u32], numbered: [u32]) -> [u64] {
  used.map(local => u64.wrap(numbered.find_where(other => other == local) else numbered.size))
}

pub spec fn key_of(parts: [Part]) -> [u8] { parts.flat_map(one => part_bytes(one)) }

pub spec fn part_bytes(one: Part) -> [u8] {
  shape = u32(one.shape)
  [u8.wrap(shape), u8.wrap(shape >> 8), u8.wrap(shape >> 16), u8.wrap(shape >> 24)]
    + runs(one.numbers)
}

spec fn runs(numbers: [u64]) -> [u8] {
  decreases numbers.size
  claim result.size > 0 and (result[0] == 0) == numbers.is_empty()

  first = numbers.first() else return [0]
  length = run_length(numbers)
  leb128.encoding(length) + leb128.encoding(Int(first)) + runs(numbers[length..])
}

spec fn run_length(numbers: [u64]) -> Int {
  claim 1 <= result <= max(numbers.size, 1)
  claim every step in 1..result { numbers[step] == numbers[0] + step }

  if numbers.size > 1 and numbers[1] == numbers[0] + 1 { 1 + run_length(numbers[1..]) } else { 1 }
}
