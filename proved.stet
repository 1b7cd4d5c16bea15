// The laws that follow from the claims of `plan`, `plan_marked` and `rebuild`. They're in laws/, by
// subject, and this file names the units that they're proved for. Users can't import any of it.
import ./ranges
import ./readplan { Piece, Range, Request, Source }

part laws/fetches, laws/pieces, laws/even_cuts, laws/rebuilding, proofs/laws

// Stet proves a generic law only for the types that it's used with, so this uses the laws of
// rebuilding with each kind of unit that README.md names. Nothing calls it.
pub fn use_laws_with_each_unit(
  wanted: [Range],
  source: Source,
  index: Size,
  requests: [Request],
  bytes: Served<u8>,
  registers: Served<u16>,
  numbers: Served<Int>,
  rows: Served<Row>,
) {
  use_laws(wanted, source, index, bytes)
  use_laws(wanted, source, index, registers)
  use_laws(wanted, source, index, numbers)
  use_laws(wanted, source, index, rows)
  use_marked_laws(requests, source, index, bytes)
  use_marked_laws(requests, source, index, registers)
  use_marked_laws(requests, source, index, numbers)
  use_marked_laws(requests, source, index, rows)
}

pub data Served<T: Owned> { file: List<T>, answers: List<List<T>> }

// A row owns memory, and if its float is a NaN, it isn't even equal to itself.
pub data Row { id: Int, name: Text, reading: F64?, cells: List<Text> }

fn use_laws<T: Copy + Owned>(wanted: [Range], source: Source, index: Size, served: Served<T>) {
  if index >= wanted.size { return }

  // This step is what has its law proved for T, so it has to stay.
  proof rebuilt_is_exact(served.file, wanted, source, index, served.answers)
  if source.size is some(size) and size == served.file.size {
    // This step has to stay for the same reason.
    proof whole_file_never_misleads(served.file, wanted, source, index, served.answers)
  }

  if wanted[index].end <= served.file.size {
    _ = allowed_is_rebuilt(served.file.size, wanted, source, index, served.answers)
  }
}

fn use_marked_laws<T: Copy + Owned>(
  requests: [Request],
  source: Source,
  index: Size,
  served: Served<T>,
) {
  if index >= requests.size { return }

  // This step is what has its law proved for T, so it has to stay.
  proof marked_rebuilt_is_exact(served.file, requests, source, index, served.answers)
  if requests[index].is_whole and not requests[index].range.is_empty() {
    // This step has to stay for the same reason.
    proof marked_is_from_one_answer(requests, source, index, served.answers)
  }

  if requests[index].range.end <= served.file.size {
    _ = allowed_marked_is_rebuilt(served.file.size, requests, source, index, served.answers)
  }
}
