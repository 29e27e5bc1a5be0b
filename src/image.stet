// A disk kept in a file: a header that never changes, and then every sector in order.
//
// The header is as long as a sector. It has `magic`, the six numbers of the disk's shape as
// little-endian 32-bit words, and a CRC-32 of all that.
import crc
import io
import system
import ./drive { SectorCount, SectorTime, SeekTime, Timing }
import ./layout { Layout, Shape, SparesPerTrack, TrackCount }
import ./medium { Medium }
import ./pager { Access, Pager }
import ./sector { Sector, sector_size }

const magic = "floppy image 1\n\n"
const checksum_at = magic.size + 6 * 4

pub type Image { file: io.File, shape: Shape, access: Access }

pub type NotAnImage {}

// Never replaces a file, and never leaves part of one.
pub fn create(path: Path, shape: Shape, sectors: [Sector]) {
  var bytes = encode_header(shape)
  for sector in sectors { bytes.extend(sector) }
  io.save_new(path, bytes)
}

pub fn open(path: Path, access: Access) -> Image {
  image = open_any_size(path, access)
  if image.file.size() != image.whole_size() { fail NotAnImage {} }
  image
}

// Also accepts a file that's cut short after its header. Reading a sector that isn't all there then
// fails.
pub fn open_to_rescue(path: Path) -> Image {
  image = open_any_size(path, :read_only)
  if image.file.size() > image.whole_size() { fail NotAnImage {} }
  image
}

// Waits until no other run is writing to the image, and for a writer, until none is reading it.
fn open_any_size(path: Path, access: Access) -> Image {
  file = match access {
    :read_only => io.open(path)
    :read_write => io.open_to_write(path, create: false)
  }

  file.lock(shared: access is :read_only)
  header = file.read_exact(0, sector_size) else fail NotAnImage {}
  shape = decode_header(header) else fail NotAnImage {}
  Image { file, shape, access }
}

fn Image.whole_size(self) -> Int { offset_of(@shape.sector_count()) }

pub fn Image.layout(self) -> Layout { Layout(@shape, :scattered) }

// Recovers the disk. Use the pager inside `with Medium =` this image.
pub fn Image.open_pager(self) -> Pager {
  with Medium = self { Pager.open(@layout(), @access) }
}

pub Image is Medium {
  fn read(self, position: Size) -> Sector {
    claim if succeeds { was_read(position, result) }

    var sector = [u8(0); sector_size]
    sector.copy_from(
      @file.read_exact(offset_of(position), sector_size) else fail @file.error(:changed)
    )
    sector
  }

  fn write(self, position: Size, sector: Sector) {
    claim before io.File.write_at(_, at, bytes) { at == start_of(position) and bytes == sector }
    claim if succeeds { io.File.write_at returned _ }

    @file.write_at(offset_of(position), sector)
  }

  // This blocks, unlike `File.sync`, so the port needs no cases for a wait that's cut short.
  fn sync(self) {
    claim if succeeds { Disk.sync returned :done }

    // A sync that fails may drop its writes, and then a second try would succeed without them.
    claim Disk.sync.calls.size <= 1

    if Disk.sync(@file.handle, false) is :failed(reason) { fail @file.error(reason) }
  }

  // Writing the same bytes again makes the operating system treat them as unsaved.
  fn refresh(self, position: Size) -> Sector {
    // It only writes what it has just read, to the place that it read it from.
    claim before io.File.write_at(_, at, bytes) {
      at == start_of(position) and was_read(position, bytes)
    }

    claim if succeeds {
      last io.File.write_at(_, _, bytes) returned _ and bytes == result
    }

    sector = @read(position)
    @write(position, sector)
    sector
  }
}

// Where the claims expect a sector to be in the file.
spec fn start_of(position: Size) -> Int { sector_size + position * sector_size }

spec fn was_read(position: Size, bytes: [u8]) -> Bool {
  any io.File.read_exact(_, at, _) returned some(found) {
    at == start_of(position) and found == bytes
  }
}

fn offset_of(position: Size) -> Int { (position + 1) * sector_size }

fn encode_header(shape: Shape) -> List<u8> {
  Timing { sectors, sector_us, step_us, settle_us } = shape.timing
  var header = copy magic.bytes
  for number in [shape.tracks, shape.spares_per_track, sectors, sector_us, step_us, settle_us] {
    header.put_le32(u32(number))
  }

  header.put_le32(crc.crc32(0, header))
  header.grow_to(sector_size, 0)
  header
}

fn decode_header(header: [u8]) -> Shape? {
  if not header.starts_with(magic) { return none }
  if try header.le32(checksum_at) != crc.crc32(0, header[..checksum_at]) { return none }
  numbers = header[magic.size..checksum_at].load_le32s(number => Int(number))
  tracks = try TrackCount.of(numbers[0])
  spares_per_track = try SparesPerTrack.of(numbers[1])
  timing = Timing {
    sectors: try SectorCount.of(numbers[2]),
    sector_us: try SectorTime.of(numbers[3]),
    step_us: try SeekTime.of(numbers[4]),
    settle_us: try SeekTime.of(numbers[5]),
  }

  if not layout.is_usable(tracks, timing.sectors, spares_per_track) { return none }
  Shape { tracks, spares_per_track, timing }
}
