"""Reads the program's PNG files with someone else's decompressor and checksums."""
import struct
import zlib


def pieces(name, width, height):
    """Yields the file's rows, filter bytes included, in pieces of any size."""
    with open(name, "rb") as file:
        data = file.read()
    assert data[:8] == b"\x89PNG\r\n\x1a\n"
    assert data[12:29] == b"IHDR" + struct.pack(">IIBBBBB", width, height, 8, 2, 0, 0, 0)

    stream, at = zlib.decompressobj(), 8
    while at < len(data):
        end = at + 8 + int.from_bytes(data[at:at + 4], "big")
        assert zlib.crc32(data[at + 4:end]) == int.from_bytes(data[end:end + 4], "big")
        if data[at + 4:at + 8] == b"IDAT":
            yield stream.decompress(data[at + 8:end])
        at = end + 4
    assert stream.eof
