"""Reads back the pictures that the program writes."""
import io
import struct


class Picture:
    """A whole PBM or TIFF file. Its dots are as they were written, even if it's mirrored."""

    def __init__(self, file):
        stream = io.BytesIO(file)
        if file.startswith(b"P4"):
            _, comment, size = [stream.readline().split() for _ in range(3)]
            self.dpi, self.width, self.height = map(int, [comment[1], *size])
        else:
            fields = read_tiff_header(stream)
            self.dpi, self.width, self.height = [fields[tag][0] for tag in [282, 256, 257]]
        self.header, self.body = file[:stream.tell()], stream.read()
        self.row_bytes = (self.width + 7) // 8
        assert len(self.body) == self.row_bytes * self.height

    def row(self, y):
        return self.body[y * self.row_bytes:(y + 1) * self.row_bytes]

    def is_black(self, x, y):
        assert 0 <= x < self.width and 0 <= y < self.height
        return self.body[y * self.row_bytes + x // 8] >> (7 - x % 8) & 1 == 1

    def is_black_at(self, x_mm, y_mm):
        return self.is_black(int(x_mm * self.dpi / 25.4), int(y_mm * self.dpi / 25.4))


def read_tiff_header(stream):
    """Reads as far as the first row, and returns the numbers under each tag."""
    header = bytearray()

    def numbers_at(at, layout):
        header.extend(stream.read(max(at + struct.calcsize(layout) - len(header), 0)))
        return list(struct.unpack_from(layout, header, at))

    order, magic, directory = numbers_at(0, "<2sHI")
    assert (order, magic) == (b"II", 42)
    [count] = numbers_at(directory, "<H")
    fields = {}
    for at in range(directory + 2, directory + 2 + 12 * count, 12):
        tag, kind, length, offset = numbers_at(at, "<HHII")
        layout = {3: f"<{length}H", 4: f"<{length}I", 5: f"<{2 * length}I"}[kind]
        fields[tag] = numbers_at(at + 8 if struct.calcsize(layout) <= 4 else offset, layout)

    end = fields[273][0]
    stream.read(end - len(header))
    for offset, size in zip(fields[273], fields[279], strict=True):
        assert offset == end
        end += size
    return fields
