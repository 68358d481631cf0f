import codec

// The expected values come from Python's zlib.
test "a small picture is written byte for byte" {
  var canvas = Canvas.new(2, 1)
  canvas.paint(1, 0, [255, 128, 1])
  expect codec.hex(canvas.encode())
    == "89504e470d0a1a0a0000000d49484452000000020000000108020000007b40e8dd"
      + "00000012494441547801010700f8ff00000000ff8001040501816c30ec39"
      + "0000000049454e44ae426082"
}

expect adler32(List.filled(200_000, u8(255))) == 0x14d06057

test "only the last block is marked as the last" {
  expect zlib_stored(List.filled(max_block, u8(7)))[2] == 1
  two = zlib_stored(List.filled(max_block + 1, u8(7)))
  expect two[2] == 0 and two[max_block + 7..][..6] == [1, 1, 0, 0xfe, 0xff, 7]
}
