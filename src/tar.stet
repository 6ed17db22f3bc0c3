// Archives in GNU tar's format, which holds any name, mode, link or device without needing root.
// Owners and times are always 0, so the same entries always make the same archive.
import ./entries { Content, Device, Entry }

pub const block_size = 512

// Where a header keeps one value.
data Field { at: Size, size: Size }

const name_field = Field { at: 0, size: 100 }
const mode_field = Field { at: 100, size: 8 }
const user_field = Field { at: 108, size: 8 }
const group_field = Field { at: 116, size: 8 }
const size_field = Field { at: 124, size: 12 }
const time_field = Field { at: 136, size: 12 }
const checksum_field = Field { at: 148, size: 8 }
const flag_field = Field { at: 156, size: 1 }
const target_field = Field { at: 157, size: 100 }
const magic_field = Field { at: 257, size: 8 }
const major_field = Field { at: 329, size: 8 }
const minor_field = Field { at: 337, size: 8 }

// The last two come before an entry whose name or link target is too long for its field.
table Kind     | flag: u8 {
  file         | '0'
  link         | '2'
  char_device  | '3'
  block_device | '4'
  folder       | '5'
  pipe         | '6'
  long_name    | 'L'
  long_target  | 'K'
}

data Header {
  kind: Kind,
  name: List<u8>,
  mode: entries.Mode = 0,
  size: Size = 0,
  target: List<u8> = [],
  device: Device = Device { major: 0, minor: 0 },
}

// Returns all that comes before a file's bytes, or none for a socket, which tar has no way to hold.
pub fn entry_start(entry: Entry) -> List<u8>? {
  var name = concat(["./", entry.path])
  if entry.content is :folder and not entry.path.is_empty() { name.push('/') }

  mode = entry.mode
  header = match entry.content {
    :folder => Header { kind: :folder, name, mode }
    :file(size, _) => Header { kind: :file, name, mode, size }
    :link(target) => Header { kind: :link, name, mode, target }
    :pipe => Header { kind: :pipe, name, mode }
    :char_device(device) => Header { kind: :char_device, name, mode, device }
    :block_device(device) => Header { kind: :block_device, name, mode, device }
    :socket => return none
  }

  concat([
    long_value(:long_target, header.target, target_field),
    long_value(:long_name, header.name, name_field),
    header.block(),
  ])
}

// The zeros that follow this many bytes of contents.
pub fn padding(size: Size) -> List<u8> { List.filled(size.round_up(block_size) - size, u8(0)) }

pub fn archive_end() -> List<u8> { List.filled(2 * block_size, u8(0)) }

fn long_value(kind: Kind, value: [u8], field: Field) -> List<u8> {
  if value.size <= field.size { return [] }
  header = Header { kind, name: "././@LongLink".bytes, size: value.size + 1 }
  concat([header.block(), value, [0], padding(header.size)])
}

fn Header.block(self) -> List<u8> {
  var block = List.filled(block_size, u8(0))
  name_field.put(edit block, @name.first_items(name_field.size))
  mode_field.put_number(edit block, @mode)
  for field in [user_field, group_field, time_field] { field.put_number(edit block, 0) }
  size_field.put_number(edit block, @size)
  flag_field.put(edit block, [@kind.flag])
  target_field.put(edit block, @target.first_items(target_field.size))
  magic_field.put(edit block, "ustar  ")
  major_field.put_number(edit block, @device.major)
  minor_field.put_number(edit block, @device.minor)

  checksum_field.put(edit block, " ".repeat(checksum_field.size))
  checksum_field.put(edit block, concat([block.sum(byte => Int(byte)).to_radix(8, 6), [0]]))
  block
}

fn Field.put(self, edit block: [u8], value: [u8]) {
  require value.size <= @size

  for index, byte in value { block[@at + index] = byte }
}

// A number is written in octal if that fits. A size of 8 GiB or more is written in base 256.
fn Field.put_number(self, edit block: [u8], number: Size) {
  octal = number.to_radix(8, @size - 1)
  if octal.size < @size { return @put(edit block, octal) }

  var digits = List.filled(@size - 8, u8(0))
  digits.put_be64(u64(number))
  digits[0] |= 0x80
  @put(edit block, digits)
}

pub data Malformed {}

// Reads what `entry_start` wrote, and returns none at the archive's end. `next` gives the archive's
// next bytes, as many as it's asked for. A header has no digest, so a file's is left as zeros.
pub fn read_entry_start<E>(next: fn(Size) -> List<u8> fails E) -> Entry? {
  var block = next(block_size)
  if block.all(byte => byte == 0) {
    if block + next(block_size) != archive_end() { fail Malformed {} }
    return none
  }

  var written = copy block, long_target: List<u8>? = none, long_name: List<u8>? = none
  for kind in [Kind.long_target, Kind.long_name] {
    if block[flag_field.at] != kind.flag { continue }
    value = next(size_field.number(block).round_up(block_size))
    if kind is :long_target {
      long_target = until_zero(value)
    } else {
      long_name = until_zero(value)
    }

    block = next(block_size)
    written.extend(value)
    written.extend(block)
  }

  name = long_name else until_zero(name_field.bytes(block))
  entry = Entry {
    path: (name.strip_prefix("./") else fail Malformed {}).trim_chars("/"),
    mode: entries.Mode.of(mode_field.number(block)) else fail Malformed {},
    content: read_content(block, long_target else until_zero(target_field.bytes(block))),
  }

  // This covers the checksums, and every field that wasn't read.
  if entry_start(entry) != written { fail Malformed {} }
  entry
}

fn read_content(block: [u8], target: [u8]) -> Content {
  device = Device { major: major_field.number(block), minor: minor_field.number(block) }
  match Kind.all.first_where(kind => kind.flag == block[flag_field.at]) else fail Malformed {} {
    :file => :file(size_field.number(block), [0; 32])
    :link => :link(target)
    :char_device => :char_device(device)
    :block_device => :block_device(device)
    :folder => :folder
    :pipe => :pipe
    :long_name | :long_target => fail Malformed {}
  }
}

fn until_zero(bytes: [u8]) -> List<u8> { copy bytes[..bytes.find_or_end(0)] }

fn Field.bytes(self, block: [u8]) -> [u8] { block[@at..@at + @size] }

fn Field.number(self, block: [u8]) -> Size {
  digits = @bytes(block)
  if digits[0] < 0x80 {
    return Size.of(until_zero(digits).parse_digits(8) else fail Malformed {}) else fail Malformed {}
  }

  var number: Size = 0
  for byte in digits[1..] {
    number = Size.of(number.checked_mul(256)?.checked_add(byte) else fail Malformed {})
      else fail Malformed {}
  }

  number
}
