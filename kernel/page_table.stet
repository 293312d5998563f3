// Maps page numbers to shared pages, in three levels as a processor's page table does. Every level
// is shared too, so copying a table takes constant time, and changing a copy duplicates only the
// path to the changed page.
import cost
import ./page { Page, SharedPage, bytes_of, zeros }

const fanout = 64
const pages_per_directory = fanout * fanout

type Leaf = [SharedPage; fanout]
type Directory = [Frozen<Leaf>?; fanout]

internal type PageTable { directories: Frozen<List<Frozen<Directory>?>> }

// The page that the table has under this number.
internal spec fn PageTable.entry(self, number: Size) -> SharedPage {
  if @directories.get(number / pages_per_directory) is some(some(directory))
      and directory[number / fanout % fanout] is some(leaf) {
    leaf[number % fanout]
  } else {
    none
  }
}

internal fn PageTable.new(page_count: Size) -> PageTable {
  claim every number: Size { result.entry(number) is none }

  PageTable { directories: Frozen.of(List.filled(page_count.ceil_div(pages_per_directory), none)) }
}

// Borrows the page, so that cores which read it don't contend for its reference count.
inline fn PageTable.find(self, number: Size) -> read Frozen<Page>? {
  directory = try @directories[number / pages_per_directory]
  leaf = try directory[number / fanout % fanout]
  try leaf[number % fanout]
}

internal fn PageTable.get(self, number: Size) -> SharedPage {
  claim identical(result, @entry(number))

  @find(number)
}

internal inline fn PageTable.bytes(self, number: Size) -> read Page {
  claim result == bytes_of(@entry(number))

  if @find(number) is some(written) { written.value } else { zeros }
}

internal fn PageTable.put(edit self, number: Size, take page: Frozen<Page>) {
  claim identical(@entry(number), some(page))
  claim every other: Size {
    other == number or identical(@entry(other), (old self).entry(other))
  }

  claim cost.steps() <= 10_000  // However large the memory is.

  @directories.edit_value(directories => {
    edit_node(edit directories[number / pages_per_directory], directory => {
      edit_node(edit directory[number / fanout % fanout], leaf => leaf[number % fanout] = page)
    })
  })
}

// Returns the numbers of the pages that have been written.
internal fn PageTable.numbers(self) -> List<Size> {
  claim every number: Size { result.has(number) == (@entry(number) is not none) }

  var numbers = List<Size>()
  for high, entry in @directories {
    directory = entry else continue
    for middle, slot in directory {
      leaf = slot else continue
      for low, page in leaf {
        invariant @lists_below(numbers, (high * fanout + middle) * fanout + low)

        if page is not none { numbers.push((high * fanout + middle) * fanout + low) }
      }
    }
  }

  numbers
}

spec fn PageTable.lists_below(self, numbers: [Size], end: Int) -> Bool {
  every number: Size {
    numbers.has(number) == (number < end and @entry(number) is not none)
  }
}

// Changes a directory or a leaf, after making it if it's missing or copying it if it's shared.
fn edit_node<T: Owned + Copy>(
  edit node: Frozen<[T?; fanout]>?,
  change: nonblocking fn(edit [T?; fanout]),
) {
  if node is none { node = Frozen.of([none; fanout]) }
  if edit node is some(present) { present.edit_value(change) }
}
