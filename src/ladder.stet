// Chooses which versions of a picture a tag offers.
import ./catalog { Pixels, Version }

// The largest rung is enough for a screen with this many device pixels to a CSS pixel.
const max_density = 2

// Whether `smaller` could be `larger` scaled down. Exporting rounds the short side, so that may be
// a pixel off. In a tiny file one pixel is a visible change of shape, hence the second limit.
fn is_scaled_from(larger: Version, smaller: Version) -> Bool {
  skew = (smaller.height * larger.width - smaller.width * larger.height).abs()
  smaller.picture == larger.picture
    and smaller.width < larger.width
    and skew <= max(larger.width, larger.height)
    and skew * 100 <= smaller.height * larger.width
}

// Whether a tag whose `src` is `named` may offer `version`, if it's of use.
pub fn can_draw_on(named: Version, version: Version) -> Bool {
  claim result == (version == named or is_smaller_size(named, version))

  version == named or is_scaled_from(named, version)
}

// A version that isn't both 15% narrower and 10% lighter than the rung above is a near duplicate.
fn is_step_down(above: Version, below: Version) -> Bool {
  below.width * 100 <= above.width * 85 and i128(below.bytes) * 10 <= i128(above.bytes) * 9
}

// Whether `smaller`'s proportions are within 1% of `larger`'s, and one of its sides is within a
// pixel of what scaling would give.
spec fn has_shape_of(larger: Version, smaller: Version) -> Bool {
  have = smaller.height * larger.width
  want = larger.height * smaller.width
  99 * have <= 100 * want <= 101 * have
    and (want - larger.width <= have <= want + larger.width
      or want - larger.height <= have <= want + larger.height)
}

spec fn is_near_duplicate(kept: Version, other: Version) -> Bool {
  100 * other.width > 85 * kept.width or 100 * other.bytes > 90 * kept.bytes
}

// Whether a tag whose `src` is `named` could offer `version` as a smaller size.
pub spec fn is_smaller_size(named: Version, version: Version) -> Bool {
  version.picture == named.picture and version.width < named.width and has_shape_of(named, version)
}

// Whether `version` is a rung, or a near duplicate of one that's at least as wide.
pub spec fn is_covered(rungs: [Version], version: Version) -> Bool {
  rungs.any(rung => rung.width >= version.width and is_near_duplicate(rung, version))
}

// Returns the versions to offer, widest first, for a tag whose `src` is `named` and that's shown
// `display_width` wide.
pub fn choose(named: Version, versions: [Version], display_width: Pixels) -> List<Version> {
  // Each rung is a listed file with its listed numbers, and shows the same picture in the same
  // crop.
  claim every rung in result { rung == named or versions.has(rung) }
  claim every rung in result { rung == named or is_smaller_size(named, rung) }

  // No rung is a near duplicate of any above it.
  claim every at in 1..result.size {
    every above in 0..at { not is_near_duplicate(result[above], result[at]) }
  }

  // The top rung is as sharp as the container can use, and never heavier than the named file.
  claim result.size > 0
  claim result[0].width >= min(named.width, 2 * display_width) and result[0].bytes <= named.bytes

  // It's the lightest that's twice as wide as the container, and the narrower if two weigh the
  // same.
  claim every version in versions {
    if is_smaller_size(named, version) and version.width >= 2 * display_width {
      (result[0].bytes, result[0].width) <= (version.bytes, version.width)
    }
  }

  // Of two smaller versions with one width, the heavier is never offered.
  claim every rung in result {
    every version in versions {
      if is_smaller_size(named, version) and version.width == rung.width {
        rung.bytes <= version.bytes
      }
    }
  }

  // A smaller version is only left out if it's as wide as the top, or a near duplicate.
  claim every version in versions {
    if is_smaller_size(named, version) {
      version.width >= result[0].width or is_covered(result, version)
    }
  }

  smaller = versions
    .filter(version => is_scaled_from(named, version))
    .sorted_by(version => (-version.width, version.bytes))

  var top = named
  for done, version in smaller {
    invariant top.width >= min(named.width, 2 * display_width) and top.bytes <= named.bytes
    invariant top == named or (smaller[..done].has(top) and top.width >= 2 * display_width)
    invariant every seen in smaller[..done] {
      seen.width < 2 * display_width or (top.bytes, top.width) <= (seen.bytes, seen.width)
    }

    if version.width >= display_width * max_density and version.bytes <= top.bytes { top = version }
  }

  descend(top, smaller)
}

// Returns `top`, and then each of `smaller` that's a step down from the last one taken.
fn descend(top: Version, smaller: [Version]) -> List<Version> {
  proved require every i in 0..smaller.size {
    every j in i..smaller.size {
      smaller[i].width > smaller[j].width
        or (smaller[i].width == smaller[j].width and smaller[i].bytes <= smaller[j].bytes)
    }
  }

  claim result.size > 0 and result[0] == top
  claim every rung in result { rung == top or smaller.has(rung) }
  claim every at in 1..result.size {
    every above in 0..at { not is_near_duplicate(result[above], result[at]) }
  }

  claim every rung in result[1..] {
    every version in smaller { version.width != rung.width or rung.bytes <= version.bytes }
  }

  claim every version in smaller { version.width >= top.width or is_covered(result, version) }

  var rungs: List<Version> = [top]
  for done, version in smaller {
    invariant rungs[rungs.size - 1] == top
      or every later in smaller[done..] { later.width <= rungs[rungs.size - 1].width }
    invariant every seen in smaller[..done] { seen.width >= top.width or is_covered(rungs, seen) }

    if is_step_down(rungs[rungs.size - 1], version) { rungs.push(version) }
  }

  rungs
}

// Returns the largest version of the same crop, if there's one that's larger than `named`.
pub fn larger_version(named: Version, versions: [Version]) -> Version? {
  versions.filter(version => is_scaled_from(version, named)).max_by(version => version.width)
}
