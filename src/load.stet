// Reads records from a file or standard input. A long file is cut at `game` lines, and its parts
// are read on all cores.
import cores
import io
import ./parser { BadLine, Parser, Part }
import ./records { Records }

const part_bytes = 2 << 20
const piece_bytes = 128 << 10  // This much is read at once, so that it's parsed from the cache.
const peek_bytes = 4 << 10     // This much is searched for a place to cut.
const huge_bytes = 32 << 20    // From here on, huge pages save more than they waste.

// Reads standard input if there's no path.
pub fn records(path: Path?) -> Records {
  if path is some(name) {
    is_long = io.stat(name) is some(stat) and stat.kind is :file and stat.size > part_bytes
    if is_long { return from_file(io.open(name)) }
  } else if io.open_stdin() is some(file) {
    return from_file(file)
  }

  from_stream(io.reader_or_stdin(path), _ => {})
}

// Some records, and every byte that they were read from.
pub data Manuscript { text: List<u8>, played: Records }

pub fn manuscript(path: Path?) -> Manuscript {
  var text = List<u8>()
  played = from_stream(io.reader_or_stdin(path), piece => text.extend(piece))
  Manuscript { text, played }
}

// `keep` is given all of the input, a piece at a time.
fn from_stream(take input: io.Reader, keep: fn([u8])) -> Records {
  var reader = Parser.new(), wanted = 1
  while input.fill(wanted) >= wanted {
    whole = whole_lines(input.buffered())
    reader.add_lines(input.buffered()[..whole])
    keep(input.buffered()[..whole])
    input.skip(whole)
    wanted = 2 * input.buffered().size + 1
  }

  reader.add_lines(input.buffered())
  keep(input.buffered())
  parser.join([reader.finish()], cores.count())
}

fn whole_lines(text: [u8]) -> Size { (text.find_last('\n') else -1) + 1 }

fn from_file(
  file: io.File,
  part_size: Size = part_bytes,
  piece_size: Size = piece_bytes,
) -> Records {
  size = file.size()
  if size >= huge_bytes { cores.use_huge_pages() }
  head = peek(file, 0, size)
  shape = parser.opening_shape(head[..whole_lines(head)])
  var cuts: List<Size> = [0]
  for at in 1..(if shape is none { 0 } else { size.ceil_div(part_size) }) {
    from = max(at * part_size, cuts[cuts.size - 1])
    text = peek(file, from, size)
    if parser.find_game(text[..whole_lines(text)]) is some(offset) { cuts.push(from + offset) }
  }

  cuts.push(size)
  parts = cores.map(List.filled_by(cuts.size - 1, at => at), at => {
    reader = if at > 0 and shape is some(known) { Parser.resume(known) } else { Parser.new() }
    read_part(file, cuts[at], cuts[at + 1], piece_size, reader)
  })

  parser.join(parts, cores.count())
}

fn peek(file: io.File, at: Size, file_size: Size) -> List<u8> {
  file.read_exact(at, min(peek_bytes, file_size - at)) else fail file.error(:busy)
}

fn read_part(file: io.File, start: Size, end: Size, piece_size: Size, take reader: Parser) -> Part {
  var buffer = List.filled(min(piece_size, end - start), u8(0)), kept: Size = 0, at = start
  while at < end {
    if kept == buffer.size { buffer.grow_by(min(kept, end - at), 0) }
    filled = min(buffer.size, kept + end - at)
    if file.read_at(at, edit buffer[kept..filled]) < filled - kept { fail file.error(:busy) }
    at += filled - kept
    whole = if at == end { filled } else { whole_lines(buffer[..filled]) }
    reader.add_lines(buffer[..whole]) catch BadLine(bad) { return Part.refused(bad) }
    kept = filled - whole
    buffer.copy_items(whole, 0, kept)
  }

  reader.finish()
}
