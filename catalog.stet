// Gives short codes to the values that many subscribers share, such as their plans.

pub type Code = u8 where it < 128

// What a value gets if it's rare, or if every code is in use.
pub const no_code: Code = 0

pub const max_entries = 127

// The index is sparse, so that plans seldom collide, and has room at its end for any that do.
const index_bits = 12
const index_size = (1 << index_bits) + max_entries

// A value has to come up several times among this many others without a code, to earn one.
const max_candidates = 1024

type Entry<T: Plain> { value: T, users: Int }

// Some codes to take back, and the values that are to get them. There are no fewer codes than
// heirs.
pub data Handover<T: Plain + Key> { codes: List<Code> = [], heirs: Set<T> = Set() }

pub type Catalog<T: Plain + Key> {
  entries: [Entry<T>; 1 + max_entries],  // By code.
  hashes: List<u64>,  // One for each code that has ever been given out, from 1 up.
  index: [Code; index_size],  // A hash table, which finds a plan faster than a Map does.
  sightings: Map<T, Int>,

  // A retired code is left out of the index, so it gets no new users until it has a new value.
  retired: [Bool; 1 + max_entries] = [false; 1 + max_entries],
  heirs: Set<T> = Set(),  // This is empty except during a handover.
  spare_codes: Int = 0,   // How many codes can go to other values while there are heirs.
}
  claim @hashes.size <= max_entries and every code in @index { code <= @hashes.size }
  // A code that was never given out has no users, so the first free one is at most the next.
  claim every code: Code { code <= @hashes.size or @entries[code].users == 0 }
  claim every _, count in @sightings { 0 <= count <= max_entries / 8 }

// `blank` only fills the unused entries, and can be any value.
pub fn Catalog.new(blank: T) -> Catalog<T> {
  claim every code: Code { result.users(code) == 0 and not result.has_given(code) }

  entries = [Entry { value: blank, users: 0 }; 1 + max_entries]
  Catalog { entries, hashes: [], index: [no_code; index_size], sightings: Map() }
}

pub inline fn Catalog.value(self, code: Code) -> T { @entries[code].value }

pub fn Catalog.users(self, code: Code) -> Int { @entries[code].users }

// Says whether a code has ever been given out.
pub fn Catalog.has_given(self, code: Code) -> Bool { no_code < code <= @hashes.size }

// Says that these are exactly the users that it has counted.
pub spec fn Catalog.counts(self, held: [Code]) -> Bool {
  every code: Code { code == no_code or @users(code) == held.count_of(code) }
}

// Says that one user has moved to another code, and that all other users' codes mean what they did.
pub spec fn Catalog.has_moved(self, earlier: Catalog<T>, from: Code, to: Code) -> Bool {
  every code: Code {
    others = earlier.users(code) - Int(code == from)
    if code != no_code {
      @users(code) == others + Int(code == to)
        and (if others > 0 { @value(code) == earlier.value(code) })
        and if earlier.has_given(code) { @has_given(code) }
    }
  }
}

// Counts one more user of a value and returns its code, if it has one. The top bits of the hash
// should depend on all of the value.
pub inline fn Catalog.share(edit self, value: T, hash: u64) -> Code {
  claim result == no_code or (@has_given(result) and @value(result) == value)
  claim @has_moved(old self, no_code, result)
  claim every code: Code {
    @value(code) == (old self).value(code) and @has_given(code) == (old self).has_given(code)
  }

  claim if result == no_code { identical(self, old self) }

  for code in @index[home_of(hash)..] {
    if code == no_code { break }

    edit entry = @entries[code]
    if entry.value == value {
      entry.users += 1
      return code
    }
  }

  no_code
}

// Takes a value that `share` didn't find. If it's an heir or has come up often enough, and a code
// is free, it gets that code, with one user.
pub fn Catalog.propose(edit self, value: T, hash: u64) -> Code {
  claim result == no_code or (@has_given(result) and @value(result) == value)
  claim @has_moved(old self, no_code, result)
  claim every code: Code {
    if code != result {
      @value(code) == (old self).value(code) and @has_given(code) == (old self).has_given(code)
    }
  }

  claim never panics

  is_heir = not @heirs.is_empty() and @heirs.has(value)
  if not is_heir {
    if @sightings.size >= max_candidates { @sightings.clear() }
    edit sightings = @sightings.get_or_insert(value, 0)
    sightings += 1

    // The bar rises as the codes run out, so that values with one user each can't take them all.
    if sightings <= @hashes.size / 8 { return no_code }
    sightings = 0
  }

  at = @entries[1..].find_where(entry => entry.users == 0) else return no_code
  if not is_heir and not @heirs.is_empty() {
    if @spare_codes <= 0 { return no_code }
    @spare_codes -= 1
  }

  @entries[at + 1] = Entry { value, users: 1 }
  @retired[at + 1] = false
  if at == @hashes.size { @hashes.push(hash) } else { @hashes[at] = hash }
  @rebuild_index()
  u8(at + 1)
}

// Counts one user fewer. Once a code has none, it may be given to another value.
pub inline fn Catalog.release(edit self, code: Code) {
  proved require code == no_code or @users(code) > 0

  claim @has_moved(old self, code, no_code)

  if code != no_code { @entries[code].users -= 1 }
}

// Retires some codes, and keeps enough of them for the heirs. Each still means what it did until
// the caller has released all of its users.
pub fn Catalog.start_handover(edit self, take handover: Handover<T>) {
  claim @entries == old @entries and @hashes == old @hashes

  for code in handover.codes { @retired[code] = true }
  @spare_codes = handover.codes.size - handover.heirs.size
  @heirs = handover.heirs
  @rebuild_index()
}

pub fn Catalog.end_handover(edit self) { @heirs = Set() }

pub inline fn Catalog.is_retired(self, code: Code) -> Bool { @retired[code] }

// Says whether a value has a code to share, or is an heir.
pub fn Catalog.expects(self, value: T, hash: u64) -> Bool {
  for code in @index[home_of(hash)..] {
    if code == no_code { break }
    if @value(code) == value { return true }
  }

  @heirs.has(value)
}

fn Catalog.rebuild_index(edit self) {
  claim never panics

  @index.fill(no_code)
  for at, hash in @hashes {
    // Each earlier entry has pushed the end of the last run on by one slot at most.
    invariant every free in (1 << index_bits) + at..index_size { @index[free] == no_code }

    if @retired[at + 1] { continue }
    var slot = home_of(hash)
    while @index[slot] != no_code { slot += 1 }
    @index[slot] = u8(at + 1)
  }
}

fn home_of(hash: u64) -> Int { Int(hash >> (64 - index_bits)) }
