// The layout of the store's files: a label, and then frames. A frame is its payload's size in 8
// bytes, the payload, and a CRC-64.
//
// Each checksum covers the label and every frame up to it. So an intact frame from another file,
// which a power cut can leave at the end of this one, isn't taken for part of it.
import crc
import io

const word_size = 8

pub type Writer { checksum: u64 }

// The frames before the first one that's cut short or damaged.
pub data Contents {
  payloads: List<[u8]>,
  is_whole: Bool,  // Nothing is left over after them.
  writer: Writer,  // Makes frames that can follow them.
}

// Passes the pieces of a file to `add`, and returns a writer for more frames.
pub fn write_file<E>(label: Str, payloads: [[u8]], add: fn([u8]) fails E) -> Writer {
  var writer = Writer { checksum: crc.crc64(0, label) }
  add(label)
  for payload in payloads { writer.write(payload, add) }
  writer
}

pub fn Writer.frame(edit self, payload: [u8]) -> List<u8> {
  var frame = List<u8>()
  @write(payload, piece => frame.extend(piece))
  frame
}

fn Writer.write<E>(edit self, payload: [u8], add: fn([u8]) fails E) {
  size = u64(payload.size).le_bytes()
  @checksum = crc.crc64(crc.crc64(@checksum, size), payload)
  add(size)
  add(payload)
  add(@checksum.le_bytes())
}

pub fn read(label: Str, file: [u8]) -> Contents {
  claim if result.payloads.first() is some(first) { is_first_payload(first, label, file) }

  var payloads = List<[u8]>(), checksum = crc.crc64(0, label)
  var rest = file.strip_prefix(label)
    else return Contents { payloads, is_whole: false, writer: Writer { checksum } }

  while rest.le64(0) is some(size) and size <= rest.size - 2 * word_size {
    invariant if payloads.first() is some(first) {
      is_first_payload(first, label, file)
    } else {
      label.size <= file.size and rest == file[label.size..]
    }

    end = word_size + Int(size)
    next = crc.crc64(checksum, rest[..end])
    if rest.le64(end) != next { break }

    payloads.push(rest[word_size..end])
    checksum = next
    rest = rest[end + word_size..]
  }

  Contents { payloads, is_whole: rest.is_empty(), writer: Writer { checksum } }
}

// Returns where so many of the file's frames end, by their sizes alone, or none if it has fewer.
pub fn end_of(count: Size, label: Str, file: io.File) -> Size? {
  var end = label.size
  for _ in 0..count {
    size = try word_at(file, end)
    if size > file.size() - end - 2 * word_size { return none }
    end += Int(size) + 2 * word_size
  }

  end
}

// Whether the rest of the file is just one intact frame, which follows this writer's. Its payload
// goes to `add` a piece at a time, so it needn't be held in memory.
pub fn Writer.read_last(self, file: io.File, at: Size, add: fn([u8])) -> Bool {
  size = Size.of(file.size() - at - 2 * word_size) else return false
  if word_at(file, at) != u64(size) { return false }

  var checksum = crc.crc64(@checksum, u64(size).le_bytes())
  file.read_with(at: at + word_size, max_bytes: size, piece => {
    checksum = crc.crc64(checksum, piece)
    add(piece)
  })

  word_at(file, at + word_size + size) == checksum
}

fn word_at(file: io.File, at: Int) -> u64? { (try file.read_exact(at, word_size)).le64(0) }

pub spec fn is_first_payload(payload: [u8], label: Str, file: [u8]) -> Bool {
  start = label.size + word_size
  start + payload.size <= file.size and file[start..start + payload.size] == payload
}

// Cuts a file down to its first payload, which `read` found to have this size, with no second copy.
pub fn into_first_payload(label: Str, take file: List<u8>, size: Size) -> List<u8> {
  claim if label.size + word_size + size <= old file.size {
    result.size == size and is_first_payload(result, label, old file)
  }

  var payload = file
  payload.remove_range(0, label.size + word_size)
  payload.truncate(size)
  payload
}
