// Finds the intact pages, of any flight, in a copy of the log or in a store's records.pages. A file
// may have lost any bytes, and not only whole pages, so a page is looked for at every offset.
import io
import xxh
import ./page { Page }

pub type ChunkSize = Int where 1 <= it <= 1 << 20

pub const usual_chunk_size = 1 << 20

// An intact page, and where it begins.
pub data Found { offset: Int, page: Page }

// Goes through a file's intact pages in order, and reads it a chunk at a time.
pub type Pages {
  chunk_size: ChunkSize,
  buffer: List<u8>,
  start: Size,   // Where in the file the buffer begins.
  filled: Size,  // How much of the buffer the latest read filled.
  at: Size,      // Where in the buffer the search goes on.
}
  claim @buffer.size == @chunk_size + page.size - 1 and @filled <= @buffer.size
  claim @at <= @filled and @at <= @chunk_size

pub fn Pages.of(file: io.File, chunk_size: ChunkSize) -> Pages {
  claim never uses files except [files.read]
  claim if succeeds { result.position() == 0 }
  claim every contents: List<u8> {
    if succeeds and io.holds(file.name, contents) { result.agrees_with(contents) }
  }

  // The buffer has room for the whole of a page that begins at the chunk's last byte. So each read
  // overlaps the next, by one byte too few for a page to be found in both.
  var buffer = List.filled(chunk_size + page.size - 1, u8(0))
  filled = file.read_at(0, edit buffer)
  Pages { chunk_size, buffer, start: 0, filled, at: 0 }
}

// Returns none once the whole file has been searched.
pub fn Pages.next(edit self, file: io.File) -> Found? {
  claim never uses files except [files.read]
  claim if succeeds and result is some(found) {
    @position() == found.offset + 1 and (old self).position() <= found.offset and @has_read(found)
  }

  // It passes over no page, and what it finds is really in the file.
  claim every contents: List<u8> {
    if succeeds and io.holds(file.name, contents) and (old self).agrees_with(contents) {
      @agrees_with(contents) and match result {
        some(found) => has_no_page(contents, (old self).position(), found.offset)
          and window(contents, found.offset) == window(@buffer, found.offset - @start)
        none => has_no_page(contents, (old self).position(), contents.size)
      }
    }
  }

  loop {
    invariant every contents: List<u8> {
      if io.holds(file.name, contents) and (old self).agrees_with(contents) {
        @agrees_with(contents) and has_no_page(contents, (old self).position(), @position())
      }
    }

    proof chunk_has_the_same_pages(@buffer[..@filled], @start)
    if next_in(@buffer[..@filled], edit @at) is some(found) {
      return Found { offset: @start + found.offset, page: take found.page }
    }

    if @filled < @buffer.size { return none }
    (@start, @at) = (@start + @chunk_size, 0)
    @filled = file.read_at(@start, edit @buffer)
  }
}

// The bytes of the page that `next` has just found.
pub fn Pages.bytes_of(self, found: Found) -> [u8] {
  from self

  at = found.offset - @start
  @buffer[at..at + page.size]
}

// The file's size, once `next` has returned none.
pub fn Pages.bytes_read(self) -> Int { @start + @filled }

// Returns the first intact page from `at` on that lies wholly in a chunk, and moves `at` on.
fn next_in(chunk: [u8], edit at: Size) -> Found? {
  require at <= chunk.size
  claim old at <= at <= max(old at, end_of_starts(chunk))
  claim match result {
    some(found) => old at <= found.offset
      and at == found.offset + 1
      and has_no_page(chunk, old at, found.offset)
      and page.is_intact(window(chunk, found.offset))
      and page.is_reading_of(found.page, window(chunk, found.offset))
    none => has_no_page(chunk, old at, chunk.size)
  }

  while chunk[at..].find_bytes(page.magic) is some(distance) {
    invariant has_no_page(chunk, old at, at)

    proof no_page_is_skipped(chunk, at, distance)
    offset = at + distance
    bytes = chunk.slice(offset, offset + page.size) else return none

    // Even an intact page isn't skipped. If the file lost its last byte, and the next page's first
    // byte is the same, the two overlap.
    at = offset + 1
    if page.decode(bytes) is some(intact) { return Found { offset, page: intact } }
  }

  proof no_page_is_skipped(chunk, at, end_of_starts(chunk) - at)
  none
}

// Returns the digest of each intact page in a file.
pub fn digests_of(file: io.File, chunk_size: ChunkSize = usual_chunk_size) -> List<u64> {
  claim never uses files except [files.read]
  claim every contents: List<u8> {
    if succeeds and io.holds(file.name, contents) {
      misses_no_digest(result, contents, contents.size)
    }
  }

  var pages = Pages.of(file, chunk_size), digests = List<u64>()
  loop {
    invariant every contents: List<u8> {
      if io.holds(file.name, contents) {
        pages.agrees_with(contents) and misses_no_digest(digests, contents, pages.position())
      }
    }

    found = pages.next(file) else return digests
    digests.push(xxh.xxh64(pages.bytes_of(found)))
  }
}

// The same, for bytes that are in memory.
pub fn digests_in(chunk: [u8]) -> List<u64> {
  claim misses_no_digest(result, chunk, chunk.size)
  claim every digest in result { has_digest(chunk, digest) }

  var digests = List<u64>(), at: Size = 0
  loop {
    invariant at <= chunk.size and misses_no_digest(digests, chunk, at)

    found = next_in(chunk, edit at) else return digests
    digests.push(xxh.xxh64(chunk[found.offset..found.offset + page.size]))
  }
}

// The rest is for the claims. As in page.stet, it spells out a page's size of 2,048 bytes.

// The page's worth of bytes at an offset, if there are that many.
pub spec fn window(contents: [u8], offset: Int) -> [u8] {
  contents.slice(offset, offset + 2048) else []
}

// A page lies wholly in a chunk only if it begins before this. The last one that can begins 2,048
// bytes from the chunk's end.
spec fn end_of_starts(chunk: [u8]) -> Int { chunk.size - 2048 + 1 }

// Whether no intact page begins at an offset in `start..end`.
pub spec fn has_no_page(contents: [u8], start: Int, end: Int) -> Bool {
  every offset in start..end { not page.is_intact(window(contents, offset)) }
}

// Where in the file the search goes on.
pub spec fn Pages.position(self) -> Int { @start + @at }

// Whether the buffer has what a read of a file with these contents would give.
pub spec fn Pages.agrees_with(self, contents: [u8]) -> Bool {
  appears_at(contents, @buffer.slice(0, @filled) else [], @start)
    and (@filled == @buffer.size or @start + @filled == contents.size)
}

// Whether the buffer has an intact page at that offset, and it's this one.
pub spec fn Pages.has_read(self, found: Found) -> Bool {
  bytes = window(@buffer, found.offset - @start)
  page.is_intact(bytes) and page.is_reading_of(found.page, bytes)
}

// Whether an intact page with this digest begins anywhere in the bytes.
pub spec fn has_digest(contents: [u8], digest: u64) -> Bool {
  any offset in 0..contents.size {
    page.is_intact(window(contents, offset)) and xxh.xxh64(window(contents, offset)) == digest
  }
}

// Whether the digests include that of each intact page that begins before `end`.
spec fn misses_no_digest(digests: [u64], contents: [u8], end: Int) -> Bool {
  every offset in 0..end {
    not page.is_intact(window(contents, offset)) or digests.has(xxh.xxh64(window(contents, offset)))
  }
}

// A chunk that was read from offset `start` has the file's own bytes wherever it can hold a page.
proof fn chunk_has_the_same_pages(chunk: [u8], start: Int) {
  claim every contents: List<u8> {
    every offset in start..start + end_of_starts(chunk) {
      if appears_at(contents, chunk, start) {
        window(contents, offset) == window(chunk, offset - start)
      }
    }
  }
}

// No page begins in the `distance` bytes that a search for the magic passes over.
proof fn no_page_is_skipped(chunk: [u8], at: Int, distance: Int) {
  require 0 <= at <= chunk.size
  claim if every j in 0..distance { not appears_at(chunk[at..], "FLG", j) } {
    has_no_page(chunk, at, at + distance)
  }

  prove every offset in at..at + distance {
    if page.is_intact(window(chunk, offset)) { appears_at(chunk[at..], "FLG", offset - at) }
  }
}
