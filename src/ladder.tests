import ./catalog { ByteCount, Picture }

fn file(width: Pixels, height: Pixels, bytes: ByteCount, name: Str = "a") -> Version {
  picture = Picture { name: :from_path(name), format: "jpg" }
  Version { path: "{name}-{width}x{height}.jpg", width, height, bytes, picture }
}

// The tag names the first of the versions.
fn widths(versions: [Version], display_width: Pixels = 2000) -> List<Int> {
  choose(versions[0], versions, display_width).map(rung => Int(rung.width))
}

fn squares(sizes: [(Pixels, ByteCount)]) -> List<Version> {
  sizes.map(((side, bytes)) => file(side, side, bytes))
}

test "smaller versions are offered in order, however they're listed" {
  expect widths(squares([(1600, 400), (400, 30), (2400, 900), (800, 100)])) == [1600, 800, 400]
  expect widths(squares([(1600, 400)])) == [1600]
}

test "a rounded side is the same crop, and a trimmed one isn't" {
  expect widths([file(1600, 1067, 400), file(800, each(533, 534), 100)]) == [1600, 800]
  expect widths([file(1067, 1600, 400), file(533, 800, 100)]) == [1067, 533]
  expect widths([file(1600, 1067, 400), file(800, each(450, 532, 535, 800, 1200), 100)]) == [1600]
  expect widths([file(1600, 1500, 400), file(16, 16, 1)]) == [1600]
}

test "another picture of the same shape isn't offered" {
  expect widths([file(1600, 1067, 400), file(800, 533, 100, name: "b")]) == [1600]
}

test "a rung has to be 15% narrower and 10% lighter than the one above" {
  expect widths(squares([(1000, 100), (850, 90)])) == [1000, 850]
  expect widths(squares([(1000, 100), (851, 10)])) == [1000]
  expect widths(squares([(1000, 100), (500, each(91, 100, 500))])) == [1000]
  expect widths(squares([(1000, 100), (900, 80), (800, 70), (700, 60)])) == [1000, 800]
}

test "of two files with one width, the named one wins, or else the lighter" {
  versions = squares([(1000, 100), (1000, 50), (500, 30), (500, 20)])
  expect choose(versions[0], versions, 2000).map(rung => Int(rung.bytes)) == [100, 20]
}

test "the ladder stops at the lightest version that's twice as wide as its container" {
  versions = squares([(2400, 900), (1600, 400), (800, 100), (400, 30)])
  expect widths(versions, 400) == [800, 400]
  expect widths(versions, 401) == [1600, 800, 400]
  expect widths(versions, 1) == [400]
  expect widths(squares([(2400, 900), (1600, 901), (400, 30)]), 800) == [2400, 400]
}

test "the largest numbers don't overflow" {
  most = Int.max_value()
  expect widths(squares([(1_000_000, most), (500_000, most / 2)]), 1_000_000)
    == [1_000_000, 500_000]
}

type LongEdge = Int where 200 <= it <= 12_000
type Percent = Int where 50 <= it <= 100

test "two honest exports of a picture are always seen as one crop" (
  first: LongEdge,
  second: LongEdge,
  shape: Percent,
  is_portrait: Bool,
) {
  if first == second { return }
  exports = [max(first, second), min(first, second)].map(long => {
    short = (long * shape + 50) / 100
    if is_portrait { file(short, long, 1) } else { file(long, short, 1) }
  })

  expect is_scaled_from(exports[0], exports[1]) == (exports[1].width < exports[0].width)
}
