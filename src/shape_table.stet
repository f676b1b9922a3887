// The flat table that stores each distinct tree once.
//
// A tree is stored as a kind and a key. An atom's key is its spelling, and a list's key has the
// numbers of its children, so no comparison ever walks a tree.

// A tree's number. Two trees from one table are equal exactly when their numbers are.
pub type Shape = distinct u32

pub type Kind =
  | word          // a global name or a literal
  | quoted_name   // a name that's data
  | binder        // a local variable, where it's bound
  | variable      // a local variable, where it's used
  | list          // a call, or a form such as a let
  | quoted_list   // a list that's data
  | clause        // one branch of a cond
  | case_clause   // one branch of a case
  | labels        // the data that such a branch is for
  | heading       // a defined function's name and parameters
  | parameters    // a lambda's parameters
  | bindings      // all of a let's bindings
  | binding       // one of those
  | do_bindings   // all of a do's bindings
  | do_binding    // one of those
  | do_test       // a do's (TEST VALUE ...)
  | program       // all of a submission, or all of its answer
  | ignored_atom  // an atom that's outside the answer
  | ignored_list  // a list that's outside the answer

// The key is keys[start..end].
type Entry { kind: Kind, start: Size, end: Size }

// A slot keeps the hash, so that a search passes other entries, and the table grows, without
// reading their keys.
type Slot { hash: u32, entry: u32 }

const no_entry: u32 = 0xffff_ffff
const empty_slot = Slot { hash: 0, entry: no_entry }
const initial_slots = 16
const golden_ratio: u64 = 0x9e37_79b9_7f4a_7c15

// Open addressing, with linear probing.
pub type ShapeTable { keys: List<u8>, entries: List<Entry>, slots: List<Slot>, hash_factor: u64 }
  claim every entry in @entries { entry.start <= entry.end <= @keys.size }
  // No tree is stored twice.
  claim every number, entry in @entries {
    every earlier in 0..number {
      @entries[earlier].kind != entry.kind
        or key_of(@entries[earlier], @keys) != key_of(entry, @keys)
    }
  }
  // At least half of the slots are empty, so a search ends.
  claim full_count(@slots) == @entries.size <= @slots.size / 2
  // Every tree has a slot, which a search for its hash will reach.
  claim is_searchable(@slots) and @entries.size <= no_entry
  claim every slot in @slots { slot.entry == no_entry or slot.entry < @entries.size }
  claim every number, entry in @entries {
    any slot in @slots {
      slot.entry == number and slot.hash == hash_of(entry.kind, key_of(entry, @keys), @hash_factor)
    }
  }

spec fn key_of(entry: Entry, keys: [u8]) -> [u8] {
  if entry.start <= entry.end <= keys.size { keys[entry.start..entry.end] } else { [] }
}

// There's no empty slot between a full one and the place where a search for it starts.
spec fn is_searchable(slots: [Slot]) -> Bool {
  is_power_of_two(slots.size) and every at, slot in slots {
    slot.entry == no_entry or is_full_between(slots, home(slot.hash, slots.size), at)
  }
}

spec fn full_count(slots: [Slot]) -> Int { slots.count(slot => slot.entry != no_entry) }

// How far a search from `at` would have to go to reach the lowest empty slot.
spec fn steps_left(slots: [Slot], at: Int) -> Int {
  empty = slots.find_where(slot => slot.entry == no_entry) else 0
  if at <= empty { empty - at } else { empty + slots.size - at }
}

spec fn is_power_of_two(size: Int) -> Bool { 0 < size <= 1 << 56 and size & (size - 1) == 0 }

spec fn home(hash: u32, slot_count: Int) -> Int {
  require is_power_of_two(slot_count)

  Int(hash) & (slot_count - 1)
}

spec fn is_full_between(slots: [Slot], from: Int, to: Int) -> Bool {
  every at, slot in slots {
    if is_between(from, at, to) { slot.entry != no_entry }
  }
}

// The range from..to wraps around at the end of the slots.
spec fn is_between(from: Int, at: Int, to: Int) -> Bool {
  if from <= to { from <= at < to } else { at >= from or at < to }
}

// A `hash_factor` of 0 makes every hash collide, which is slow but changes no answer.
pub fn ShapeTable.new(hash_factor: u64 = golden_ratio) -> ShapeTable {
  ShapeTable { keys: [], entries: [], slots: List.filled(initial_slots, empty_slot), hash_factor }
}

pub fn ShapeTable.kind_of(self, shape: Shape) -> Kind { @entries[Int(shape)].kind }

// Returns none for anything but a global name or a literal.
pub fn ShapeTable.spelling_of(self, shape: Shape) -> [u8]? {
  claim result == word_in(@stored(), shape)

  entry = @entries[Int(shape)]
  if entry.kind is :word { @keys[entry.start..entry.end] } else { none }
}

spec fn ShapeTable.key_at(self, number: Int) -> [u8] {
  entry = @entries.get(number) else return []
  key_of(entry, @keys)
}

// What claims in other modules see of the table: a plain list, with no hashes.
pub spec data Stored { kind: Kind, key: List<u8> }

pub spec fn ShapeTable.stored(self) -> [Stored] {
  @entries.map(entry => Stored { kind: entry.kind, key: key_of(entry, @keys) })
}

pub spec fn number_in(stored: [Stored], kind: Kind, key: [u8]) -> Shape? {
  Shape(try u32.of(try stored.find_where(one => one.kind == kind and one.key == key)))
}

pub spec fn word_in(stored: [Stored], shape: Shape) -> [u8]? {
  one = try stored.get(Int(shape))
  if one.kind is :word { one.key } else { none }
}

// Returns the tree's number, and stores the tree if it's new.
pub fn ShapeTable.intern(edit self, kind: Kind, key: [u8]) -> Shape {
  // The number stands for exactly this kind and key.
  claim Int(result) < @entries.size
  claim @entries[Int(result)].kind == kind and @key_at(Int(result)) == key

  // Every earlier number stands for what it did before.
  claim @entries.size >= old @entries.size
  claim every number, entry in old @entries {
    @entries[number].kind == entry.kind and @key_at(number) == (old self).key_at(number)
  }

  // So whatever the hashes are, this tree is never given the number of a different one.
  claim every number, entry in old @entries {
    if entry.kind != kind or (old self).key_at(number) != key { Int(result) != number }
  }

  // A tree that's already stored gets its old number, and nothing changes. Any other gets the next.
  claim every number, entry in old @entries {
    if entry.kind == kind and (old self).key_at(number) == key { Int(result) == number }
  }

  claim if Int(result) < old @entries.size {
    self == old self
  } else {
    @entries.size == old @entries.size + 1
  }

  claim (old self).stored().is_prefix_of(@stored()) and number_in(@stored(), kind, key) == result
  claim terminates

  // Apart from memory, its only limit is that each tree needs a number.
  claim never panics except [out_of_numbers]

  hash = hash_of(kind, key, @hash_factor)
  mask = @slots.size - 1
  var at = Int(hash) & mask
  while @slots[at].entry != no_entry {
    invariant 0 <= at < @slots.size and is_full_between(@slots, home(hash, @slots.size), at)
    invariant every other, passed in @slots {
      if is_between(home(hash, @slots.size), other, at)
          and passed.hash == hash
          and @entries.get(passed.entry) is some(held) {
        held.kind != kind or key_of(held, @keys) != key
      }
    }

    decreases steps_left(@slots, at)

    slot = @slots[at]
    if slot.hash == hash {
      entry = @entries[slot.entry]
      if entry.kind == kind and @keys[entry.start..entry.end] == key { return Shape(slot.entry) }
    }

    at = next_slot(at, @slots.size)
  }

  prove every entry in @entries { entry.kind != kind or key_of(entry, @keys) != key }

  if @entries.size == no_entry { out_of_numbers() }
  added = u32(@entries.size)
  start = @keys.size
  @keys.extend(key)
  @entries.push(Entry { kind, start, end: @keys.size })
  prove every number, entry in old @entries {
    key_of(@entries[number], @keys) == key_of(entry, old @keys)
  }

  prove key_of(@entries[added], @keys) == key
  @slots[at] = Slot { hash, entry: added }
  prove is_searchable(@slots)
  if @entries.size > @slots.size / 2 { @slots = doubled(@slots) }
  Shape(added)
}

fn out_of_numbers() -> never { panic("the table has run out of numbers") }

inline fn next_slot(at: Int, slot_count: Size) -> Int {
  proved require is_power_of_two(slot_count) and 0 <= at < slot_count
  claim result == if at + 1 < slot_count { at + 1 } else { 0 }

  (at + 1) & (slot_count - 1)
}

fn doubled(slots: [Slot]) -> List<Slot> {
  proved require is_power_of_two(slots.size)
  claim is_searchable(result)
  claim result.size == 2 * slots.size and full_count(result) == full_count(slots)
  claim every slot in slots { slot.entry == no_entry or result.has(slot) }
  claim every slot in result { slot.entry == no_entry or slots.has(slot) }

  var larger = List.filled(2 * slots.size, empty_slot)
  mask = larger.size - 1
  for done, slot in slots {
    invariant is_searchable(larger) and full_count(larger) == full_count(slots[..done])

    if slot.entry == no_entry { continue }
    prove full_count(larger) < larger.size
    var at = Int(slot.hash) & mask
    while larger[at].entry != no_entry {
      invariant 0 <= at < larger.size and is_full_between(larger, home(slot.hash, larger.size), at)
      decreases steps_left(larger, at)

      at = next_slot(at, larger.size)
    }

    larger[at] = slot
  }

  larger
}

// Takes the key eight bytes at a time. Most keys need only one or two multiplications.
fn hash_of(kind: Kind, key: [u8], factor: u64) -> u32 {
  claim never panics
  claim terminates

  var state = (u64(key.size) *% 32 +% u64(Int(kind))) *% factor, at = 0
  while key.size - at > 8 {
    state = folded_product(state ^ key.load_le64(at), factor)
    at += 8
  }

  state = folded_product(state ^ key[at..].load_le64_padded(), factor)
  u32.wrap(state ^ (state >> 32))
}

fn folded_product(a: u64, b: u64) -> u64 { (a *% b) ^ a.mul_high(b) }
