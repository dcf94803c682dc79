// TIFFs that this program didn't write.

// A TIFF as another program might write it, with its directory last. Each field is a tag and a
// short.
pub fn foreign(fields: [(u16, u16)], is_big_endian: Bool, next_page: u16 = 0) -> List<u8> {
  var file = concat([if is_big_endian { "MM" } else { "II" }])
  put_short(edit file, 42, is_big_endian)
  put_long(edit file, 10, is_big_endian)
  file.extend("UU")
  put_short(edit file, u16(fields.size), is_big_endian)
  for (tag, value) in fields.sorted() {
    put_short(edit file, tag, is_big_endian)
    put_short(edit file, 3, is_big_endian)
    put_long(edit file, 1, is_big_endian)
    put_short(edit file, value, is_big_endian)
    put_short(edit file, 0, is_big_endian)
  }

  put_long(edit file, next_page, is_big_endian)
  file
}

fn put_short(edit file: List<u8>, number: u16, is_big_endian: Bool) {
  if is_big_endian { file.put_be16(number) } else { file.put_le16(number) }
}

fn put_long(edit file: List<u8>, number: u32, is_big_endian: Bool) {
  if is_big_endian { file.put_be32(number) } else { file.put_le32(number) }
}

// The fields of a picture of 2 by 1 dots, which by default has one bit for each.
pub const least_fields: List<(u16, u16)> = [(256, 2), (257, 1), (262, 1), (273, 8), (279, 2)]
