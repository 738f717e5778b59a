// Writes PNG images that have a palette.
import crc
import ./deflate { Stream }

pub type Rgb = [u8; 3]

const signature: [u8; 8] = [0x89, 'P', 'N', 'G', '\r', '\n', 0x1a, '\n']
const max_chunk_bytes = 1 << 20

// `paint` is given each row's number, and adds its pixels as runs of palette indexes.
pub fn encode(width: u32, height: u32, palette: [Rgb], paint: fn(Size, edit Stream)) -> List<u8> {
  var rows = Stream()
  for y in 0..Int(height) {
    rows.add(0, 1)  // This says that the row isn't filtered.
    paint(y, edit rows)
  }

  // A pixel is 8 bits and an index. The compression, filtering and order are the standard ones.
  var file = copy signature[..]
  add_chunk(edit file, "IHDR", concat([width.be_bytes(), height.be_bytes(), [8, 3, 0, 0, 0]]))
  add_chunk(edit file, "PLTE", palette.flat_map(color => copy color[..]))
  compressed = rows.finish()
  for piece in compressed.chunks(max_chunk_bytes) { add_chunk(edit file, "IDAT", piece) }

  add_chunk(edit file, "IEND", [])
  file
}

fn add_chunk(edit file: List<u8>, kind: Str, body: [u8]) {
  file.put_be32(u32(body.size))
  file.extend(kind)
  file.extend(body)
  file.put_be32(crc.crc32(crc.crc32(0, kind), body))
}
