import ./samples { black_count }

type SmallSide = Int where 1 <= it <= 130

test "both forms give the same mask" {
  corners = Mask.of_pixels(Extent { width: 9, height: 2 }, (x, y) => x == 8 * y)
  packed = concat(["P4\n9 2\n", [0x80, 0, 0, 0x80]])
  expect decode(packed) == corners and encode(corners) == packed
  expect decode("P1 # a comment\n9 2# another\n1 0 0 0 0 0 0 0 0\r\n000000001\n") == corners
}

test "the bits that pad a row aren't pixels" {
  expect black_count(decode(concat(["P4 3 1 ", [0xff]]))) == 3
}

test "pixels that look like a blank or a comment are kept" {
  expect black_count(decode("P4 8 2\n\n#")) == 5
}

test "a mask reads back as it was written" (width: SmallSide, height: SmallSide, bits: u32) {
  mask = Mask.of_words(Extent { width, height }, (y, column) => bits *% u32(y + 7 * column + 1))
  expect decode(encode(mask)) == mask
}

test "a damaged file is refused" {
  expect decode(each("", "P5 1 1 255 a")) fails :not_pbm
  expect decode(each("P4 0 1 a", "P4 65536 1 a", "P4 -1 1 a", "P4 1 1x")) fails :bad_size
  expect decode("P4 99999999999999999999 1 a") fails :bad_size
  expect decode(each("P4 65535 65535 a", "P1 2 1 0")) fails :cut_short
  expect decode("P1 1 1 2") fails :bad_pixel
  expect decode(each("P4 8 1 ab", "P1 1 1 0 1")) fails :too_long
}

test "a file that's cut anywhere is refused" {
  file = "P4 # size\n16 2\nabcd".bytes
  expect decode(file[..each(2..file.size)]) fails :cut_short
}

test "no bytes make it panic" (tail: List<u8>) {
  _ = decode(concat([each("P4", "P1", "P4 9 2", "P1 2 2 "), tail])) catch _ { return }
}
