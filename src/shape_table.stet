// The flat table that stores each distinct tree once.
//
// A tree is stored as a kind and a key. An atom's key is its spelling, and a list's key has the
// numbers of its children, so no comparison ever walks a tree.

// A tree's number. Two trees from one table are equal exactly when their numbers are.
pub type Shape = distinct u32

pub type Kind =
  | word         // a global name or a literal
  | quoted_name  // a name that's data
  | binder       // a local variable, where it's bound
  | variable     // a local variable, where it's used
  | list
  | clause  // one branch of a cond, which looks like a call but isn't one
  | program

// The key is keys[start..end].
type Entry { kind: Kind, start: u32, end: u32 }

// A slot keeps the hash, so that a search passes other entries, and the table grows, without
// reading their keys.
type Slot { hash: u32, entry: u32 }

const no_entry: u32 = 0xffff_ffff
const empty_slot = Slot { hash: 0, entry: no_entry }
const initial_slots = 16
const golden_ratio: u64 = 0x9e37_79b9_7f4a_7c15

// Open addressing, with linear probing. The number of slots is a power of two, and at least half of
// them are empty.
pub type ShapeTable { keys: List<u8>, entries: List<Entry>, slots: List<Slot>, hash_factor: u64 }
  claim every entry in @entries { entry.start <= entry.end <= @keys.size }

// A `hash_factor` of 0 makes every hash collide, which is slow but changes no answer.
pub fn ShapeTable.new(hash_factor: u64 = golden_ratio) -> ShapeTable {
  ShapeTable { keys: [], entries: [], slots: List.filled(initial_slots, empty_slot), hash_factor }
}

pub fn ShapeTable.kind_of(self, shape: Shape) -> Kind { @entries[Int(shape)].kind }

spec fn ShapeTable.key_at(self, number: Int) -> [u8] {
  entry = @entries.get(number) else return []
  @keys[entry.start..entry.end]
}

// Returns the tree's number, and stores the tree if it's new.
pub fn ShapeTable.intern(edit self, kind: Kind, key: [u8]) -> Shape {
  // The number stands for exactly this kind and key.
  claim Int(result) < @entries.size
  claim @entries[Int(result)].kind == kind and @key_at(Int(result)) == key

  // Every earlier number stands for what it did before.
  claim @entries.size >= old @entries.size
  claim every number, entry in old @entries {
    @entries[number].kind == entry.kind and @key_at(number) == (old self).key_at(number)
  }

  // So whatever the hashes are, this tree is never given the number of a different one.
  claim every number, entry in old @entries {
    if entry.kind != kind or (old self).key_at(number) != key { Int(result) != number }
  }

  hash = hash_of(kind, key, @hash_factor)
  mask = @slots.size - 1
  var at = Int(hash) & mask
  while @slots[at].entry != no_entry {
    slot = @slots[at]
    if slot.hash == hash {
      entry = @entries[slot.entry]
      if entry.kind == kind and @keys[entry.start..entry.end] == key { return Shape(slot.entry) }
    }

    at = (at + 1) & mask
  }

  added = u32(@entries.size)
  start = u32(@keys.size)
  @keys.extend(key)
  @entries.push(Entry { kind, start, end: u32(@keys.size) })
  @slots[at] = Slot { hash, entry: added }
  if @entries.size > @slots.size / 2 { @slots = doubled(@slots) }
  Shape(added)
}

fn doubled(slots: [Slot]) -> List<Slot> {
  var larger = List.filled(2 * slots.size, empty_slot)
  mask = larger.size - 1
  for slot in slots {
    if slot.entry == no_entry { continue }
    var at = Int(slot.hash) & mask
    while larger[at].entry != no_entry { at = (at + 1) & mask }
    larger[at] = slot
  }

  larger
}

// Takes the key eight bytes at a time. Most keys need only one or two multiplications.
fn hash_of(kind: Kind, key: [u8], factor: u64) -> u32 {
  var state = (u64(key.size) *% 8 +% u64(Int(kind))) *% factor, at = 0
  while key.size - at > 8 {
    state = folded_product(state ^ key.load_le64(at), factor)
    at += 8
  }

  state = folded_product(state ^ key[at..].load_le64_padded(), factor)
  u32.wrap(state ^ (state >> 32))
}

fn folded_product(a: u64, b: u64) -> u64 { (a *% b) ^ a.mul_high(b) }
