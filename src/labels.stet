// Riders' names, with no allocation for each. A label is a rider's name and group as they start a
// line with no quotes, as in "ann,adult,", so one comparison checks both cells of such a line.
import masks

pub const slot_size = 32

// A label that fits is kept in its slot, padded with zeros. One that's longer, or has a comma of
// its own, spills. Its slot then starts with a line feed, which no label has, and has three words
// from byte 8 on: where the label starts, where its name ends and where it ends.
type Slot = [u8; slot_size]

pub type Labels { slots: List<Slot> = [], spilled: List<u8> = [] }

pub fn Labels.new() -> Labels { Labels {} }
pub fn Labels.size(self) -> Size { @slots.size }

// Neither cell has a line feed.
pub inline fn Labels.add(edit self, name: [u8], group: [u8]) {
  var slot = [u8(0); slot_size]
  if name.size + group.size + 2 <= slot_size and not name.has(',') and not group.has(',') {
    slot[..name.size].copy_from(name)
    slot[name.size] = ','
    slot[name.size + 1..][..group.size].copy_from(group)
    slot[name.size + 1 + group.size] = ','
  } else {
    slot[0] = '\n'
    slot.store_le64(8, u64(@spilled.size))
    slot.store_le64(16, u64(@spilled.size + name.size))
    for cell in [name, group] {
      @spilled.extend(cell)
      @spilled.push(',')
    }

    slot.store_le64(24, u64(@spilled.size))
  }

  @slots.push(slot)
}

// Returns a rider's name and group.
pub inline fn Labels.cells(self, rider: Int) -> ([u8], [u8]) {
  slot = @slots[rider][..]
  if slot[0] == '\n' {
    name_end = Int(slot.load_le64(16))
    return (
      @spilled[Int(slot.load_le64(8))..name_end],
      @spilled[name_end + 1..Int(slot.load_le64(24)) - 1],
    )
  }

  commas = masks.bitmask_x32(k => slot[k] == ',')
  name_end = commas.trailing_zeros()
  (slot[..name_end], slot[name_end + 1..commas.bit_width() - 1])
}

pub inline fn Labels.name(self, rider: Int) -> [u8] { @cells(rider).0 }

pub inline fn Labels.text(self, rider: Int) -> [u8] {
  slot = @slots[rider][..]
  if slot[0] == '\n' {
    return @spilled[Int(slot.load_le64(8))..Int(slot.load_le64(24))]
  }

  slot[..masks.bitmask_x32(k => slot[k] == ',').bit_width()]
}

// Returns a label with its padding, unless it spills.
pub inline fn Labels.slot(self, rider: Int) -> [u8]? {
  if @slots[rider][0] == '\n' { none } else { @slots[rider][..] }
}

// Adds one of another list's labels.
pub inline fn Labels.add_from(edit self, other: Labels, at: Int) {
  if other.slots[at][0] != '\n' { return @slots.push(other.slots[at]) }
  (name, group) = other.cells(at)
  @add(name, group)
}

// Whether two texts have the same first `size` bytes.
pub inline fn same_start(a: [u8], b: [u8], size: Size) -> Bool {
  require a.size >= slot_size, b.size >= slot_size

  if size > slot_size { return a[..size] == b[..size] }
  masks.bitmask_x32(k => a[k] != b[k]).trailing_zeros() >= size
}

// Whether this rider's label starts `line`, whose second comma ends its first `size` bytes.
pub inline fn Labels.starts(self, rider: Int, line: [u8], size: Size) -> Bool {
  require line.size >= slot_size

  if size <= slot_size {
    same_start(@slots[rider], line, size)
  } else {
    @text(rider) == line[..size]
  }
}

pub inline fn Labels.prefetch(self, rider: Int) {
  if @slots.get(rider) is some(slot) { slot.prefetch(0) }
}
