// The awards' names, packed into pages so that each needs no memory of its own.
import ./lookup { slack }

const page_stride = 1 << 40

// A name comes after a byte that holds its size, or after this byte and eight that do.
const long_marker = 255

// A page's number times `page_stride`, plus a position in that page.
pub type Name { place: Int where it >= 0 }

// `used` is where the next name goes in the first page. Each page has `slack` after its last name.
pub type Names { pages: List<List<u8>>, used: Int where 0 <= it < page_stride = 0 }
  claim @pages.size >= 1

// Whether the name stands for this text.
pub spec fn Names.holds(self, name: Name, text: [u8]) -> Bool {
  opaque

  (number, at) = (name.place / page_stride, name.place % page_stride)
  page = @pages.get(number) else return false
  start = at + if text.size < long_marker { 1 } else { 9 }
  start + text.size + slack <= page.size
    and (number > 0 or start + text.size <= @used)
    and page[at] == min(text.size, long_marker)
    and (text.size < long_marker or page.load_le64(at + 1) == text.size)
    and page[start..start + text.size] == text
}

pub spec fn Names.holds_all_of(self, earlier: Names) -> Bool {
  every name: Name, text: List<u8> { not earlier.holds(name, text) or @holds(name, text) }
}

// `room` is how many bytes to expect: those of the names, and one more for each.
pub fn Names.new(room: Size = 0) -> Names { Names { pages: [List.filled(room + slack, 0)] } }

// Takes over the other's pages. Pass the result to `moved`, for each of its names.
pub fn Names.append(edit self, take other: Names) -> Size {
  claim @holds_all_of(old self)
  claim every name: Name, moved: Name, text: List<u8> {
    if (old other).holds(name, text) and moved.is_moved(name, result) { @holds(moved, text) }
  }

  first_page = @pages.size
  @pages.append(take other.pages)
  first_page
}

pub spec fn Name.is_moved(self, original: Name, first_page: Int) -> Bool {
  @place / page_stride == first_page + original.place / page_stride
    and @place % page_stride == original.place % page_stride
}

pub fn Name.moved(self, first_page: Size) -> Name {
  claim result.is_moved(self, first_page)

  Name { place: @place + first_page * page_stride }
}

// The name has to be UTF-8.
pub inline fn Names.add(edit self, name: [u8]) -> Name {
  claim @holds(result, name) and @holds_all_of(old self)

  at = @used
  start = at + if name.size < long_marker { 1 } else { 9 }
  @used = start + name.size
  edit page = @pages[0]
  page.grow_to(start + name.size + slack, 0)
  page[at] = u8(min(name.size, long_marker))
  if name.size >= long_marker { page.store_le64(at + 1, u64(name.size)) }
  page[start..start + name.size].copy_from(name)
  Name { place: at }
}

// Returns the name with at least `slack` bytes after it, and its size.
pub inline fn Names.with_slack(self, name: Name) -> ([u8], Size) {
  from self
  claim every text: List<u8> {
    if @holds(name, text) {
      result.1 + slack <= result.0.size and result.0[..result.1] == text
    }
  }

  (page, at) = (@pages[name.place / page_stride][..], name.place % page_stride)
  if page[at] == long_marker { return (page[at + 9..], Int(page.load_le64(at + 1))) }
  (page[at + 1..], page[at])
}

pub inline fn Names.bytes_of(self, name: Name) -> [u8] {
  from self
  claim every text: List<u8> { not @holds(name, text) or result == text }

  (bytes, size) = @with_slack(name)
  bytes[..size]
}

// Names are read in order of their amounts, which is no order at all in memory.
pub inline fn Names.prefetch(self, name: Name) {
  (page, at) = (@pages[name.place / page_stride][..], name.place % page_stride)
  page.prefetch(at)
  page.prefetch(at + 64)
}

pub fn Names.text_of(self, name: Name) -> Str {
  from self

  @bytes_of(name).utf8() else panic("a name is UTF-8")
}

test "names of any size read back" {
  texts = [0, 1, 254, 255, 256, 70_000, 3].map(size => "x".repeat(size))
  var names = Names.new(), added = List<Name>()
  for text in texts { added.push(names.add(text)) }
  expect added.map(name => copy names.text_of(name)) == texts
}
