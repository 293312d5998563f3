// Maps page numbers to shared pages, in three levels as a processor's page table does. Every level
// is shared too, so copying a table takes constant time, and changing a copy duplicates only the
// path to the changed page.
import ./page { Page, SharedPage, zeros }

const fanout = 64
const pages_per_directory = fanout * fanout

type Leaf = [SharedPage; fanout]
type Directory = [Frozen<Leaf>?; fanout]

internal type PageTable { directories: Frozen<List<Frozen<Directory>?>> }

internal fn PageTable.new(page_count: Size) -> PageTable {
  PageTable { directories: Frozen.of(List.filled(page_count.ceil_div(pages_per_directory), none)) }
}

// Borrows the page, so that cores which read it don't contend for its reference count.
inline fn PageTable.find(self, number: Size) -> read Frozen<Page>? {
  directory = try @directories[number / pages_per_directory]
  leaf = try directory[number / fanout % fanout]
  try leaf[number % fanout]
}

internal fn PageTable.get(self, number: Size) -> SharedPage { @find(number) }

internal inline fn PageTable.bytes(self, number: Size) -> read Page {
  if @find(number) is some(written) { written.value } else { zeros }
}

internal fn PageTable.put(edit self, number: Size, take page: Frozen<Page>) {
  @directories.edit_value(directories => {
    edit_node(edit directories[number / pages_per_directory], directory => {
      edit_node(edit directory[number / fanout % fanout], leaf => leaf[number % fanout] = page)
    })
  })
}

// Returns the numbers of the pages that have been written.
internal fn PageTable.numbers(self) -> List<Size> {
  var numbers = List<Size>()
  for high, entry in @directories {
    directory = entry else continue
    for middle, slot in directory {
      leaf = slot else continue
      for low, page in leaf {
        if page is not none { numbers.push((high * fanout + middle) * fanout + low) }
      }
    }
  }

  numbers
}

// Changes a directory or a leaf, after making it if it's missing or copying it if it's shared.
fn edit_node<T: Owned + Copy>(
  edit node: Frozen<[T?; fanout]>?,
  change: nonblocking fn(edit [T?; fanout]),
) {
  if node is none { node = Frozen.of([none; fanout]) }
  if edit node is some(present) { present.edit_value(change) }
}
