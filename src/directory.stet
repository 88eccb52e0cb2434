// Finds a rider by name. A file in order of time does that for every line, so this hash table is
// built to need few cache lines: one bucket, and then the rider's label.
import masks
import ./labels { Labels }

// A hash takes in a name this many bytes at a time.
pub const stride = 32

// It should be random, so that no file can put all its riders in one bucket.
pub type Salt = [u64; 4]

const prefix_masks: [u8; 2 * stride] = ones_then_zeros()

fn ones_then_zeros() -> [u8; 2 * stride] {
  var bytes = [u8(0); 2 * stride]
  bytes[..stride].fill(0xff)
  bytes
}

inline fn folded_product(a: u64, b: u64) -> u64 { (a *% b) ^ a.mul_high(b) }

// Hashes the first `size` bytes, and gives what `hash` would for them alone.
pub inline fn hash_prefix(bytes: [u8], size: Size, salt: Salt) -> u64 {
  require bytes.size >= stride, size <= stride

  mask = prefix_masks[stride - size..]
  var words = salt
  for k in 0..4 { words[k] ^= bytes.load_le64(8 * k) & mask.load_le64(8 * k) }
  (folded_product(words[0], words[1]) ^ folded_product(words[2], words[3])) *% 0x9e37_79b9_7f4a_7c15
}

pub fn hash(name: [u8], salt: Salt) -> u64 {
  var hashed: u64 = 0
  for part in name.chunks(stride) {
    var padded = [u8(0); stride]
    padded[..part.size].copy_from(part)
    hashed = hash_prefix(padded, part.size, [salt[0] ^ hashed, salt[1], salt[2], salt[3]])
  }

  hashed
}

// A bucket fills from the front, and a full one overflows into the next. An entry has its rider's
// position plus one in the bits of `rider_mask`, and some of the name's hash in the rest.
const bucket_size = 16
type Bucket = [u32; bucket_size]

// With more riders than this for each bucket, too many would overflow.
const max_load = 10

pub type Directory {
  pub readonly salt: Salt,
  pub readonly labels: Labels = Labels(),
  buckets: List<Bucket> = [[0; bucket_size], [0; bucket_size]],
  rider_mask: u32 = 2 * bucket_size - 1,
}

pub fn Directory.new(salt: Salt) -> Directory { Directory { salt } }
pub fn Directory.into_labels(take self) -> Labels { take @labels }

inline fn Directory.home(self, hashed: u64) -> Int { Int(hashed.mul_high(u64(@buckets.size))) }

pub inline fn Directory.prefetch(self, hashed: u64) { @buckets[@home(hashed)].prefetch(0) }

// Returns a bit for each entry that could be for this hash.
inline fn Directory.likely_entries(self, bucket: Bucket, hashed: u64) -> u16 {
  tag = u32.wrap(hashed) & ~@rider_mask
  masks.bitmask_x16(k => (bucket[k] ^ tag) -% 1 < @rider_mask)
}

// Returns the rider who most likely has this hash, or -1.
pub inline fn Directory.guess(self, hashed: u64) -> Int {
  bucket = @buckets[@home(hashed)]
  likely = @likely_entries(bucket, hashed)
  if likely == 0 { return -1 }
  Int(bucket[likely.trailing_zeros()] & @rider_mask) - 1
}

// `hashed` is the name's hash under this directory's salt.
pub inline fn Directory.find(self, name: [u8], hashed: u64) -> Size? {
  var at = @home(hashed)
  loop {
    var likely = u64(@likely_entries(@buckets[at], hashed))
    while likely != 0 {
      rider = Int(@buckets[at][masks.first_set_bit(likely)] & @rider_mask) - 1
      if @labels.name(rider) == name { return rider }
      likely = masks.clear_first_set_bit(likely)
    }

    if @buckets[at][bucket_size - 1] == 0 { return none }
    at = (at + 1) % @buckets.size
  }
}

// Adds the rider who's at `at` in `others`, and whom `find` didn't find.
pub inline fn Directory.add(edit self, others: Labels, at: Int, hashed: u64) {
  if @labels.size() >= @buckets.size * max_load { @grow() }
  @enter(@labels.size(), hashed)
  @labels.add_from(others, at)
}

inline fn Directory.enter(edit self, rider: Size, hashed: u64) {
  var at = @home(hashed)
  while @buckets[at][bucket_size - 1] != 0 { at = (at + 1) % @buckets.size }
  entry = (u32.wrap(hashed) & ~@rider_mask) | u32(rider + 1)
  edit bucket = @buckets[at]
  bucket[masks.bitmask_x16(k => bucket[k] == 0).trailing_zeros()] = entry
}

inline fn Directory.hash_of(self, rider: Int) -> u64 {
  name = @labels.name(rider)
  if @labels.slot(rider) is some(slot) {
    hash_prefix(slot, name.size, @salt)
  } else {
    hash(name, @salt)
  }
}

// Every name has to be hashed again, so the table grows four times over.
simd fn Directory.grow(edit self) {
  @buckets = List.filled(@buckets.size * 4, [u32(0); bucket_size])
  @rider_mask = (@rider_mask <<% 2) | 3
  var hashes = [u64(0); 64]
  for first in 0..@labels.size() by hashes.size {
    count = min(hashes.size, @labels.size() - first)
    for k in 0..count { hashes[k] = @hash_of(first + k) }
    for hashed in hashes[..count] { @prefetch(hashed) }
    for k, hashed in hashes[..count] { @enter(first + k, hashed) }
  }
}
