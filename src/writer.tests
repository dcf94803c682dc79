import ./samples
import ./tiff_reader

test "a TIFF has the PBM's size, dpi and dots, and so do its marks" (seed: u64, is_mirrored: Bool) {
  film = samples.generated(seed).film()
  for subject in Subject.all {
    style = Style { subject, is_mirrored }
    expect tiff_reader.as_pbm(samples.file_of(film, Style { ..style, format: :tiff }))
      == samples.file_of(film, style)
  }
}

test "a PBM is a film if it has a film's whole header" {
  expect is_film(each("P4\n# 254 dpi\n8 4\n", "P4\n# 25400 dpi\n1000000 1000000\n1 2 3"))
}

test "a PBM isn't a film if its header is spelled otherwise, or has numbers that no film does" {
  for start in [
    "P4\n8 4\n",
    "P4\n# 254 dpi\n8 4",
    "P4\n# 254 dpi\n8 4 \n",
    "P4\n# 254 dpi\n8\n4\n",
    "P4\r\n# 254 dpi\r\n8 4\r\n",
    "P4\n# 254 DPI\n8 4\n",
    "P4\n# 254 dpi\n# scanned\n8 4\n",
    "P5\n# 254 dpi\n8 4\n",
    "P4\n# 0254 dpi\n8 4\n",
    "P4\n# 254 dpi\n+8 4\n",
    "P4\n# 0 dpi\n8 4\n",
    "P4\n# 25401 dpi\n8 4\n",
    "P4\n# 254 dpi\n0 4\n",
    "P4\n# 254 dpi\n8 -4\n",
    "P4\n# 25400 dpi\n8 1000001\n",
    "P4\n# 254 dpi\n99999999999999999999 4\n",
  ] {
    expect not is_film(start + "\0<<\0")
  }
}
