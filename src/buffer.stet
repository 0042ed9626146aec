// Bytes that are written in place, in memory that's kept from one use to the next.

pub type Buffer { storage: List<u8> = [], pub readonly size: Size = 0 }

pub fn Buffer.new() -> Buffer { Buffer {} }

pub fn Buffer.bytes(self) -> edit [u8] { @storage[..@size] }

// Makes `spare` at least `count` bytes long.
pub fn Buffer.reserve(edit self, count: Size) {
  if @storage.size < @size + count { @storage.grow_to(@size + count + 4096, 0) }
}

// The space after the bytes, which holds anything. Write there, and then call `advance`.
pub fn Buffer.spare(self) -> edit [u8] { @storage[@size..] }

pub fn Buffer.advance(edit self, count: Size) { @size += count }

pub fn Buffer.add(edit self, bytes: [u8]) {
  @reserve(bytes.size)
  @spare()[..bytes.size].copy_from(bytes)
  @advance(bytes.size)
}

pub fn Buffer.clear(edit self) { @size = 0 }
