// Maps page indexes to shared pages, in a tree as a processor's page table does. Every level is
// shared too, so copying a table takes constant time, and changing a copy duplicates only the path
// to the changed page. Nothing in it depends on the size of the memory.
import ./page { Page, SharedPage, bytes_of, zeros }

const fanout = 64
const pages_per_directory = fanout * fanout

type Leaf = [SharedPage; fanout]
type Directory = [Frozen<Leaf>?; fanout]

// The pages of the first directory are in `first`. The other directories are dealt out in turn to
// the tables `below`, each of which indexes its share from 0 again. So the first 16 MiB are at the
// top, the next GiB is one table down, and each level holds 64 times as much as the last.
internal type PageTable {
  first: Frozen<Directory>? = none,
  below: Frozen<[PageTable?; fanout]>? = none,
}

// A page that's past the first directory.
type Later = Size where it >= pages_per_directory

// Which of the tables below has this page.
inline fn table_for(page_index: Later) -> Int { (page_index / pages_per_directory - 1) % fanout }

// The index that it has there.
inline fn index_below(page_index: Later) -> Size {
  (page_index / pages_per_directory - 1) / fanout * pages_per_directory
    + page_index % pages_per_directory
}

// The reverse of those two.
fn index_above(table: Int, page_index: Size) -> Later {
  (page_index / pages_per_directory * fanout + table + 1) * pages_per_directory
    + page_index % pages_per_directory
}

// The page that the table has at this index.
internal spec fn PageTable.entry(self, page_index: Size) -> SharedPage {
  if page_index < pages_per_directory {
    if @first is some(directory) and directory[page_index / fanout] is some(leaf) {
      leaf[page_index % fanout]
    } else {
      none
    }
  } else if @below is some(tables) and tables[table_for(page_index)] is some(table) {
    table.entry(index_below(page_index))
  } else {
    none
  }
}

internal fn PageTable.new() -> PageTable {
  claim every page_index: Size { result.entry(page_index) is none }

  PageTable {}
}

// Borrows the page, so that cores which read it don't contend for its reference count.
inline fn PageTable.find(self, page_index: Size) -> read Frozen<Page>? {
  var table: read PageTable = self, rest = page_index
  while rest >= pages_per_directory {
    tables = try table.below
    table = try tables[table_for(rest)]
    rest = index_below(rest)
  }

  directory = try table.first
  leaf = try directory[rest / fanout]
  try leaf[rest % fanout]
}

internal fn PageTable.get(self, page_index: Size) -> SharedPage {
  claim identical(result, @entry(page_index))

  @find(page_index)
}

internal inline fn PageTable.bytes(self, page_index: Size) -> read Page {
  claim result == bytes_of(@entry(page_index))

  if @find(page_index) is some(written) { written.value } else { zeros }
}

// allow(deep-input): each level takes 6 bits off the index.
internal fn PageTable.put(edit self, page_index: Size, take page: Frozen<Page>) {
  decreases page_index
  claim identical(@entry(page_index), some(page))
  claim every other: Size {
    other == page_index or identical(@entry(other), (old self).entry(other))
  }

  claim terminates

  if page_index < pages_per_directory {
    edit_node(edit @first, directory => {
      edit_node(edit directory[page_index / fanout], leaf => leaf[page_index % fanout] = page)
    })
  } else {
    edit_node(edit @below, tables => {
      edit slot = tables[table_for(page_index)]
      if slot is none { slot = PageTable.new() }
      if edit slot is some(table) { table.put(index_below(page_index), page) }
    })
  }
}

// Returns the indexes of the pages that have been written.
internal fn PageTable.page_indexes(self) -> List<Size> {
  claim every page_index: Size { result.has(page_index) == (@entry(page_index) is not none) }

  var page_indexes = List<Size>()
  if @first is some(directory) {
    for high, slot in directory {
      leaf = slot else continue
      for low, page in leaf {
        invariant @lists(page_indexes, high * fanout + low, 0)

        if page is not none { page_indexes.push(high * fanout + low) }
      }
    }
  }

  tables = @below else return page_indexes
  for branch, slot in tables {
    invariant @lists(page_indexes, pages_per_directory, branch)

    table = slot else continue
    found = table.page_indexes()
    spec earlier = page_indexes
    for done, page_index in found {
      invariant every other: Size {
        page_indexes.has(other)
          == (earlier.has(other)
            or (other >= pages_per_directory
              and table_for(other) == branch
              and found[..done].has(index_below(other))))
      }

      page_indexes.push(index_above(branch, page_index))
    }
  }

  page_indexes
}

// Whether these are the written pages among so many of the first directory's, and in so many of the
// tables below.
spec fn PageTable.lists(self, page_indexes: [Size], pages: Int, tables: Int) -> Bool {
  every page_index: Size {
    is_covered = if page_index < pages_per_directory {
      page_index < pages
    } else {
      table_for(page_index) < tables
    }

    page_indexes.has(page_index) == (is_covered and @entry(page_index) is not none)
  }
}

// Changes a node, after making it if it's missing or copying it if it's shared.
fn edit_node<T: Owned + Copy>(
  edit node: Frozen<[T?; fanout]>?,
  change: nonblocking fn(edit [T?; fanout]),
) {
  if node is none { node = Frozen.of([none; fanout]) }
  if edit node is some(present) { present.edit_value(change) }
}
