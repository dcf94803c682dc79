// Reads a TIFF back as TIFF 6.0 describes it. It mustn't call src/tiff.

// What a header says. Each strip is an offset and a size.
pub data Page { width: Int, height: Int, dpi: Int, strips: List<(Int, Int)> }

fn short_at(file: [u8], at: Int) -> Int { file.le16(at) else panic("the file ends too soon") }

fn long_at(file: [u8], at: Int) -> Int { file.le32(at) else panic("the file ends too soon") }

// The numbers under each tag. A fraction is two of them.
fn fields_of(file: [u8]) -> Map<Int, List<Int>> {
  expect file.starts_with("II") and short_at(file, 2) == 42
  directory = long_at(file, 4)
  end = directory + 2 + 12 * short_at(file, directory)
  expect directory % 2 == 0 and long_at(file, end) == 0

  var fields = Map<Int, List<Int>>()
  for at in directory + 2..end by 12 {
    (tag, kind) = (short_at(file, at), short_at(file, at + 2))
    expect fields.keys().all(earlier => earlier < tag) and 3 <= kind <= 5
    count = long_at(file, at + 4) * if kind == 5 { 2 } else { 1 }
    from = if count * (if kind == 3 { 2 } else { 4 }) <= 4 { at + 8 } else { long_at(file, at + 8) }
    expect from % 2 == 0 and count <= file.size
    fields[tag] = List.filled_by(count, index => {
      if kind == 3 { short_at(file, from + 2 * index) } else { long_at(file, from + 4 * index) }
    })
  }

  fields
}

// Expects one uncompressed page, whose set bits are black, and whose strips have all of its rows.
pub fn page_of(header: [u8]) -> Page {
  fields = fields_of(header)

  // Some others, such as the orientation, would change the picture.
  expect fields.keys() == [256, 257, 258, 259, 262, 273, 277, 278, 279, 282, 283, 296]
  expect [258, 259, 262, 277, 296].map(tag => copy fields[tag]) == [[1], [1], [0], [1], [2]]
  ([width], [height], [rows]) = (fields[256], fields[257], fields[278]) else panic("no size")
  [dpi, 1] = fields[282] else panic("the resolution isn't whole")
  expect fields[283] == [dpi, 1]

  (offsets, sizes) = (fields[273], fields[279])
  expect offsets.size == (height + rows - 1) / rows and sizes.size == offsets.size
  for strip, size in sizes {
    expect size == (min((strip + 1) * rows, height) - strip * rows) * ((width + 7) / 8)
  }

  Page { width, height, dpi, strips: List.filled_by(sizes.size, at => (offsets[at], sizes[at])) }
}

// The PBM file with the same size, dpi and rows.
pub fn as_pbm(file: [u8]) -> List<u8> {
  page = page_of(file)
  var pbm = concat(["P4\n# {page.dpi} dpi\n{page.width} {page.height}\n"])
  for (offset, size) in page.strips { pbm.extend(file[offset..offset + size]) }
  pbm
}
