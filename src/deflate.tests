import gzip

fn expect_round_trip(runs: [(Byte, Size)]) {
  var stream = Stream(), plain = List<u8>()
  for (byte, length) in runs {
    stream.add(byte, length)
    plain.grow_by(length, byte)
  }

  expect gzip.decompress(stream.finish(), format: :zlib) == plain
}

type Length = Int where 0 <= it <= 600

test "any runs read back as they were written" (runs: List<(Byte, Length)>) {
  expect_round_trip(runs.map(((byte, length)) => (byte, Size(length))))
}

test "so does a run of each length, and one that's longer than the checksum's modulus" {
  expect_round_trip(List.filled_by(800, length => (Byte(u8(length % 8)), Size(length))))
  expect_round_trip([(7, each(65_520, 65_521, 200_000)), (3, 1)])
}
