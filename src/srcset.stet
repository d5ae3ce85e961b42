// Works out `srcset`: a picture's ladder, from the file list.
import ./address { Address }
import ./catalog { Catalog, Pixels, Version }
import ./images { Listed }
import ./ladder

// Returns the attribute's value, for a tag whose `src` is `named`.
pub fn value(named: Listed, display_width: Pixels, files: Catalog) -> Text {
  text(rungs_for(named.version, display_width, files), named.address)
}

pub fn rungs_for(named: Version, display_width: Pixels, files: Catalog) -> List<Version> {
  claim result == ladder.choose(named, files.versions_of(named.picture), display_width)

  // Each rung is a row of the file list, and shows the same picture in the same crop.
  claim every rung in result {
    if files.lists(named) {
      files.lists(rung) and (rung == named or ladder.is_smaller_size(named, rung))
    }
  }

  // No useful row is overlooked.
  claim every version: Version {
    if files.lists(version) and ladder.is_smaller_size(named, version) {
      version.width >= result[0].width or ladder.is_covered(result, version)
    }
  }

  ladder.choose(named, files.versions_of(named.picture), display_width)
}

pub fn text(rungs: [Version], src: Address) -> Text {
  // Each file's address is followed by that file's own width, narrowest first.
  claim result.bytes
    == rungs.reversed()
      .map(rung => src.written_for(rung.path).bytes + " " + signed_decimal(rung.width) + "w")
      .join(", ")

  rungs.reversed().map(rung => "{src.written_for(rung.path)} {rung.width}w").join(", ")
}
