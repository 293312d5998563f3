// A page is the unit in which memory is shared, copied and compared. Its `page_index` is its
// first address divided by the page size. A "number" is always a stored Int or float.

internal const page_size = 4096

// A page is compared in lines of 64 bytes, so that one u64 can say which of them changed.
internal const line_size = 64
internal const lines_per_page = page_size / line_size

internal type Line = Int where 0 <= it < lines_per_page

// The size of an Int or a float in memory. Both are little-endian, and needn't be aligned.
internal const word_size = 8

internal type Page = [u8; page_size]

// A page that never changes, so any number of snapshots can hold it. One that nobody has written is
// none, and takes no room.
internal type SharedPage = Frozen<Page>?

internal const zeros: Page = [0; page_size]

internal inline fn bytes_of(page: SharedPage) -> read Page {
  if page is some(written) { written.value } else { zeros }
}
