import random

fn compressed(pieces: [List<u8>]) -> List<u8> {
  var deflater = Deflater(), stream = List<u8>()
  for piece in pieces {
    deflater.add(piece)
    stream.extend(deflater.ready())
    deflater.drain()
  }

  stream + deflater.finish()
}

fn reads_back(pieces: [List<u8>]) -> Bool {
  gzip.decompress(compressed(pieces), format: :zlib) == pieces.flatten()
}

fn noise(size: Size, seed: u32) -> List<u8> {
  var rng = random.new(seed)
  List.filled_by(size, _ => u8(rng.below(256)))
}

test "any bytes read back" (pieces: List<List<u8>>) { expect reads_back(pieces) }

test "runs and repeats read back" (seed: u32) {
  var rng = random.new(seed), data = noise(3, seed)
  while data.size < 3000 {
    distance = 1 + rng.below(if rng.below(2) == 0 { 2 } else { data.size })
    for _ in 0..rng.below(300) { data.push(data[data.size - distance]) }
    data.push(u8(rng.below(256)))
  }

  expect reads_back(data.chunks(500 + rng.below(3000)).map(piece => copy piece))
}

test "a repeat at the edge of a reader's reach reads back" {
  distance = each(32_767, 32_768, 32_769, 65_536, 65_540)
  part = noise(400, 1)
  expect reads_back([part + List.filled(distance - 400, u8(0)) + part])
}

test "a stream of several blocks reads back" {
  blank = List.filled(3000, u8(0))
  expect reads_back([noise(tokens_per_block, 1), noise(9, 2)])
  expect reads_back([blank, noise(3000, 1), blank, noise(3000, 2)])
  expect reads_back([noise(tokens_per_block, 1) + blank.repeat(20), blank])
}

test "blank paper takes almost no room" {
  expect compressed([List.filled(100_000, u8(0))]).size < 300
}
