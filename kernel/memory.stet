// An address space of bytes, which is cheap to snapshot.
import ./page { Page, page_size }
import ./page_table { PageTable }
import ./private_pages { PrivatePages }

// The size of an Int or a float in memory. Both are little-endian, and needn't be aligned.
const word_size = 8

// A page's bytes are in `private` if it's there, and otherwise in `shared`.
pub type Memory {
  pub readonly size: Size,
  internal readonly shared: PageTable,
  private: PrivatePages,
}

// Two memories are equal if their bytes are, however they came to hold them.
pub Memory is Equal {
  fn equals(self, other: Memory) -> Bool {
    @size == other.size and @agrees_with(other) and other.agrees_with(self)
  }
}

// Some of the `size` bytes that start at `address` are outside the memory. None was read or
// written.
pub data BadAddress { address: Int, size: Int }

pub BadAddress is Shown {
  fn text(self) -> Text {
    "an access of {@size.with_noun("byte", "bytes")} at {@address} is outside the memory"
  }
}

// Makes a memory of `size` zero bytes. A page takes room only once it's written.
pub fn Memory.new(size: Size) -> Memory {
  Memory { size, shared: PageTable.new(size.ceil_div(page_size)), private: PrivatePages.new() }
}

// Returns a copy that shares every page with this memory, until one of the two writes to it.
pub fn Memory.snapshot(edit self) -> Memory {
  for number, page in take @private.freeze_all() { @shared.put(number, page) }
  Memory { size: @size, shared: @shared, private: PrivatePages.new() }
}

pub fn Memory.load_byte(self, address: Int) -> u8 fails BadAddress {
  at = @check(address, 1)
  @page(at / page_size)[at % page_size]
}

pub fn Memory.store_byte(edit self, address: Int, value: u8) fails BadAddress {
  at = @check(address, 1)
  @page_to_write(at / page_size)[at % page_size] = value
}

pub fn Memory.load_int(self, address: Int) -> Int fails BadAddress { Int.wrap(@load_word(address)) }

pub fn Memory.store_int(edit self, address: Int, value: Int) fails BadAddress {
  @store_word(address, u64.wrap(value))
}

pub fn Memory.load_float(self, address: Int) -> F64 fails BadAddress {
  F64.from_bits(@load_word(address))
}

// Every NaN is stored as the same bytes, whichever processor made it.
pub fn Memory.store_float(edit self, address: Int, value: F64) fails BadAddress {
  @store_word(address, value.bits())
}

pub fn Memory.load_bytes(self, address: Int, count: Size) -> List<u8> fails BadAddress {
  start = @check(address, count)
  var bytes = List<u8>()
  bytes.reserve(count)
  while bytes.size < count {
    at = start + bytes.size
    bytes.extend(@page(at / page_size)[at % page_size..].first_items(count - bytes.size))
  }

  bytes
}

pub fn Memory.store_bytes(edit self, address: Int, bytes: [u8]) fails BadAddress {
  start = @check(address, bytes.size)
  var done = 0
  while done < bytes.size {
    at = start + done
    offset = at % page_size
    part = bytes[done..].first_items(page_size - offset)
    @page_to_write(at / page_size)[offset..offset + part.size].copy_from(part)
    done += part.size
  }
}

// This looks up each page once, and so is much faster than a `load_float` for each item.
pub fn Memory.load_floats(self, address: Int, count: Size) -> List<F64> fails BadAddress {
  start = @check(address, count * word_size)
  var floats = List<F64>.filled(count, 0.0), done = 0
  while done < count {
    at = start + done * word_size
    offset = at % page_size
    whole = min(count - done, (page_size - offset) / word_size)
    if whole == 0 {
      floats[done] = @load_float(at)  // This one lies across two pages.
      done += 1
    } else {
      decode_floats(@page(at / page_size)[offset..], edit floats[done..done + whole])
      done += whole
    }
  }

  floats
}

pub fn Memory.store_floats(edit self, address: Int, floats: [F64]) fails BadAddress {
  start = @check(address, floats.size * word_size)
  var done = 0
  while done < floats.size {
    at = start + done * word_size
    offset = at % page_size
    whole = min(floats.size - done, (page_size - offset) / word_size)
    if whole == 0 {
      @store_float(at, floats[done])  // This one lies across two pages.
      done += 1
    } else {
      encode_floats(floats[done..done + whole], edit @page_to_write(at / page_size)[offset..])
      done += whole
    }
  }
}

simd fn decode_floats(bytes: [u8], edit floats: [F64]) {
  require floats.size * word_size <= bytes.size

  for i in 0..floats.size { floats[i] = F64.from_bits(bytes.load_le64(i * word_size)) }
}

simd fn encode_floats(floats: [F64], edit bytes: [u8]) {
  require floats.size * word_size <= bytes.size

  for i, value in floats { bytes.store_le64(i * word_size, value.bits()) }
}

// Removes the writes made since the last snapshot, so that the kernel can look them over before it
// puts them back as shared pages.
internal fn Memory.take_private_pages(edit self) -> Map<Size, Frozen<Page>> {
  @private.freeze_all()
}

internal fn Memory.put_shared_page(edit self, number: Size, take page: Frozen<Page>) {
  require @private.count == 0

  @shared.put(number, page)
}

// Whether `other` has the same bytes in each page that this memory has written.
fn Memory.agrees_with(self, other: Memory) -> Bool {
  (@shared.numbers() + @private.numbers()).all(number => @page(number) == other.page(number))
}

inline fn Memory.load_word(self, address: Int) -> u64 fails BadAddress {
  at = @check(address, word_size)
  offset = at % page_size
  if offset > page_size - word_size { return @load_bytes(at, word_size).load_le64(0) }
  @page(at / page_size).load_le64(offset)
}

inline fn Memory.store_word(edit self, address: Int, word: u64) fails BadAddress {
  at = @check(address, word_size)
  offset = at % page_size
  if offset > page_size - word_size { return @store_bytes(at, word.le_bytes()) }
  @page_to_write(at / page_size).store_le64(offset, word)
}

inline fn Memory.check(self, address: Int, size: Int) -> Size fails BadAddress {
  require size >= 0

  if address < 0 or address > @size - size { fail BadAddress { address, size } }
  address
}

inline fn Memory.page(self, number: Size) -> read Page {
  @private.get(number) else @shared.bytes(number)
}

inline fn Memory.page_to_write(edit self, number: Size) -> edit Page {
  if @private.get(number) is none { @private.add(number, Box.of(@shared.bytes(number))) }
  @private.get(number) else panic("the page was just made private")
}
