// Gives short codes to the values that many subscribers share, such as their plans.

pub type Code = u8 where it < 128

// What a value gets if it's rare, or if every code is in use.
pub const no_code: Code = 0

const max_entries = 127
const index_bits = 10

// A value has to come up several times among this many others without a code, to earn one.
const max_candidates = 1024

type Entry<T: Plain> { value: T, hash: u64, users: Int }

pub type Catalog<T: Plain + Key> {
  entries: List<Entry<T>>,         // The first has the code 1.
  index: [Code; 1 << index_bits],  // A hash table, which finds a plan faster than a Map does.
  sightings: Map<T, Int>,
}

pub fn Catalog.new() -> Catalog<T> {
  Catalog { entries: [], index: [no_code; 1 << index_bits], sightings: Map() }
}

pub inline fn Catalog.value(self, code: Code) -> T { @entries[Int(code) - 1].value }

// Counts one more user of a value and returns its code, if it has one. The top bits of the hash
// should depend on all of the value.
pub inline fn Catalog.share(edit self, value: T, hash: u64) -> Code {
  var slot = home_of(hash)
  loop {
    code = @index[slot]
    if code == no_code { return no_code }

    edit entry = @entries[Int(code) - 1]
    if entry.value == value {
      entry.users += 1
      return code
    }

    slot = (slot + 1) % @index.size
  }
}

// Takes a value that `share` didn't find. If it has come up often enough and a code is free, it
// gets that code, with one user.
pub fn Catalog.propose(edit self, value: T, hash: u64) -> Code {
  if @sightings.size >= max_candidates { @sightings.clear() }
  edit sightings = @sightings.get_or_insert(value, 0)
  sightings += 1

  // The bar rises as the codes run out, so that values with one user each can't take them all.
  if sightings <= @entries.size / 8 { return no_code }
  sightings = 0

  entry = Entry { value, hash, users: 1 }
  at = @entries.find_where(other => other.users == 0) else @entries.size
  if at == max_entries { return no_code }
  if at == @entries.size { @entries.push(entry) } else { @entries[at] = entry }
  @rebuild_index()
  u8(at + 1)
}

// Counts one user fewer. Once a code has none, it may be given to another value.
pub inline fn Catalog.release(edit self, code: Code) {
  if code != no_code { @entries[Int(code) - 1].users -= 1 }
}

fn Catalog.rebuild_index(edit self) {
  @index.fill(no_code)
  for at, entry in @entries {
    var slot = home_of(entry.hash)
    while @index[slot] != no_code { slot = (slot + 1) % @index.size }
    @index[slot] = u8(at + 1)
  }
}

fn home_of(hash: u64) -> Int { Int(hash >> (64 - index_bits)) }
