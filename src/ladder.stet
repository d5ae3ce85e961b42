// Chooses which versions of a picture a tag offers.
import ./catalog { Pixels, Version }

// The largest rung is enough for a screen with this many device pixels to a CSS pixel.
const max_density = 2

// Whether `smaller` could be `larger` scaled down. Exporting rounds the short side, so that may be
// a pixel off. In a tiny file one pixel is a visible change of shape, hence the second limit.
fn is_scaled_from(larger: Version, smaller: Version) -> Bool {
  skew = (smaller.height * larger.width - smaller.width * larger.height).abs()
  smaller.picture == larger.picture
    and smaller.width < larger.width
    and skew <= max(larger.width, larger.height)
    and skew * 100 <= smaller.height * larger.width
}

// A version that isn't both 15% narrower and 10% lighter than the rung above is a near duplicate.
fn is_step_down(above: Version, below: Version) -> Bool {
  below.width * 100 <= above.width * 85 and i128(below.bytes) * 10 <= i128(above.bytes) * 9
}

// Returns the versions to offer, widest first, for a tag whose `src` is `named` and that's shown
// `display_width` wide.
pub fn choose(named: Version, versions: [Version], display_width: Pixels) -> List<Version> {
  smaller = versions
    .filter(version => is_scaled_from(named, version))
    .sorted_by(version => (-version.width, version.bytes))

  var top = named
  for version in smaller {
    if version.width >= display_width * max_density and version.bytes <= top.bytes { top = version }
  }

  var rungs: List<Version> = [top]
  for version in smaller {
    if is_step_down(rungs[rungs.size - 1], version) { rungs.push(version) }
  }

  rungs
}

// Returns the largest version of the same crop, if there's one that's larger than `named`.
pub fn larger_version(named: Version, versions: [Version]) -> Version? {
  versions.filter(version => is_scaled_from(version, named)).max_by(version => version.width)
}
