// What becomes of a `srcset` that a tag already has. It's replaced if the tag's file is listed, and
// removed if the tag was copied from another picture's.
import server/scenarios { CommandResult, read_file, run_command, write_file }
import ./command {
  Settled, eager, filling, harbor_dimensions, harbor_srcset, lists, settle, with_site,
}
import ./helpers { updated, warnings }

test "her srcset over two lines, or ending in =, is replaced with no warning" with scenarios {
  value =
    each("img/harbor-1500.jpg 1500w,\n  img/harbor.jpg 2400w", "data:image/gif;base64,R0lGOD==")
  start = `<main><img src="img/harbor.jpg"`
  added = "{harbor_dimensions} sizes=\"{filling(1200)}\" {eager}"
  with_site(() => {
    expect settle("{start} srcset=\"{value}\" alt=\"Dawn\">")
      == Settled { page: "{start} {harbor_srcset} alt=\"Dawn\" {added}>" }
  })
}

test "a hand-written ladder isn't cut without a warning" with scenarios {
  with_site(() => {
    write_file(
      "files.csv",
      "path,width,height,bytes\nlarge/c.jpg,2400,1600,900000\nsmall/c.jpg,800,533,120000\n",
    )

    write_file(
      "index.html",
      `<main><img src=large/c.jpg srcset="small/c.jpg 800w, large/c.jpg 2400w">`,
    )
    expect run_command("{lists} index.html") == CommandResult {
      stdout: "index.html: updated 1 of 1 image tag\n",
      stderr: "index.html:1: srcset loses small/c.jpg, which this ladder can't draw on; "
        + "to join versions, list them under one name or label, with the largest in src\n",
    }

    expect (read_file("index.html") else "").contains(`srcset="large/c.jpg 2400w"`)
  })
}

test "a copied tag whose new src isn't listed loses its srcset and sizes" {
  finished = updated(`<main><img src="img/harbor.jpg" alt="New">`)
  expect updated(finished.replace(`src="img/harbor.jpg"`, `src="img/new.jpg"`))
    == `<main><img src="img/new.jpg" alt="New" width="1600" height="1067" loading="eager">`
}

test "her copied tag loses the harbor's ladder, and a tag with no src keeps it" with scenarios {
  start = `<main><img srcset="img/harbor-800.jpg 800w" sizes="50vw" loading="eager">`
    + "\n<img src=\"img/new.jpg\" alt=\"New\" {harbor_dimensions}"
  with_site(() => {
    page = "{start} {harbor_srcset} sizes=\"{filling(1200)}\" {eager}>"
    run = settle(page, arguments: "--screen-height 20", exit_code: 1)
    expect run.page == "{start} {eager}>"
    expect run.ladder_warnings() == (1, 0)
  })
}

test "her tag for another site only loses a ladder that has a listed file" with scenarios {
  copied = `<img src="https://example.org/new.jpg"`
  mixed = `sizes="50vw" srcset="https://example.org/new.jpg 2400w,/img/harbor-800.jpg?v=2 800w"`
  remote =
    `<img src="https://example.org/b.jpg" srcset="https://example.org/b-800.jpg 800w" sizes="50vw"`
  placeholder =
    `<img src="data:image/gif;base64,R0lGOD" srcset="img/harbor-800.jpg 800w" sizes="50vw"`
  with_site(() => {
    page = "<main>{copied} {mixed} alt='a > b'>\n{remote}>\n{placeholder}>"
    run = settle(page, arguments: "--screen-height 20")
    expect run.page
      == "<main>{copied} alt='a > b' {eager}>\n{remote} {eager}>\n{placeholder} {eager}>"
    expect run.ladder_warnings() == (1, 0)
  })
}

test "a copied tag's warning says what's removed, and what's left to her" with scenarios {
  by_hand = "by hand, since the tag may have a typo"
  (written, kept, outcome) = each(
    (` srcset="dawn.jpg" sizes="9px"`, "", ", so srcset and sizes are removed"),
    (` srcset="dawn.jpg" srcset="dawn-800.jpg"`, "", ", so srcset is removed"),
    (
      ` srcset="dawn.jpg"`,
      ` sizes="9px alt="Dawn"`,
      ", so srcset is removed; remove sizes {by_hand}",
    ),
    (
      ` sizes="9px"`,
      ` srcset="dawn.jpg 9w alt="Dawn"`,
      ", so sizes is removed; remove srcset {by_hand}",
    ),
    ("", ` alt='Ann's' srcset="dawn.jpg" sizes="9px"`, "; remove srcset and sizes {by_hand}"),
  )

  (src, exit_code, problem) = each(
    ("new.jpg", u8(1), "new.jpg isn't in the file list"),
    ("//x.example/dawn.jpg", u8(0), "the picture isn't a file of this site"),
  )

  with_site(() => {
    write_file("index.html", "<img loading=lazy src={src}{written}{kept}>")
    expect run_command("{lists} index.html") == CommandResult {
      exit_code,
      stdout: "index.html: updated 1 of 1 image tag\n",
      stderr: "index.html:1: {problem}, so only its loading is set\n"
        + "index.html:1: srcset offers dawn.jpg in place of the picture in src{outcome}\n",
    }

    expect read_file("index.html") == "<img loading=\"eager\" src={src}{kept}>"
  })
}

// What follows draws a tag with no typo, whose old lists are made of pieces that may look like one.

table Candidate | text: Str {
  plain         | "img/harbor-800.jpg 800w"
  empty_query   | "x.jpg?v="
  padded        | "data:image/gif;base64,R0lGOD=="
  drawing       | "data:image/svg+xml,<svg><g/></svg>"
  bracketed     | "x(1).jpg 2x"
}

table Condition | text: Str {
  plain         | "50vw"
  range         | "(400px < width <= 900px) 50vw"
  above         | "(width > 900px) 900px"
  nested        | "(calc(40em + 1px) >= width) 100vw"
}

table Spacing | text: Str {
  space       | " "
  tab         | "\t"
  line        | "\n  "
  windows     | "\r\n"
}

table Neighbor | text: Str {
  arrow        | `alt="a > b"`
  equation     | `title='x ='`
  inches       | `data-size='12"'`
  flag         | "ismap"
  custom_flag  | "nopin"
}

type Neighbors = List<Neighbor> where it.size <= 3

test "a tag with no typo comes out the same, whatever its old values were" (
  candidates: List<Candidate>,
  conditions: List<Condition>,
  spacing: Spacing,
  before: Neighbors,
  after: Neighbors,
) {
  quote = each(`"`, "'")
  comma = ",{spacing.text}"
  start = "<img src=\"img/harbor.jpg\"{before.map(each => spacing.text + each.text).join("")}"
  end = "{after.map(each => spacing.text + each.text).join("")}>"
  old_srcset = "srcset={quote}{candidates.map(each => each.text).join(comma)}{quote}"
  old_sizes = "sizes={quote}{conditions.map(each => each.text).join(comma)}{quote}"
  changed = updated("{start} {old_srcset} {old_sizes}{end}")
  expect changed == updated("{start} srcset='x' sizes='x'{end}")
  expect (changed.count("srcset="), changed.count("sizes=")) == (1, 1)
}

// What follows draws a tag with an old `srcset`. It knows which file each address leads to.

// `lost` is what a warning calls it, if the harbor's ladder can't draw on it.
pub table Link | text: Str                       | is_listed: Bool | lost: Str? {
  largest      | "img/harbor.jpg"                | true            | none
  near         | "img/harbor-1500.jpg"           | true            | none
  smaller      | "/img/harbor-800.jpg?v=2,3"     | true            | none
  square       | "./img/harbor-600.jpg"          | true            | "img/harbor-600.jpg"
  portrait     | "img/a,%20b.png"                | true            | "img/a, b.png"
  unlisted     | "img/old.jpg"                   | false           | "img/old.jpg"
  respelled    | "/img/old.jpg?v=2"              | false           | "img/old.jpg"
  outside      | "../img/harbor.jpg"             | false           | "../img/harbor.jpg"
  remote       | "//x.example/1,img/harbor.jpg"  | false           | "//x.example/1,img/harbor.jpg"
  embedded     | "data:image/gif,img/harbor.jpg" | false           | none
}

// What may follow an address in a `srcset`.
pub table Descriptor | text: Str {
  width              | " 800w, "
  tight              | " 2x,"
  absent             | ", "
  wrapped            | "\n800w ,\n"
}

pub fn srcset_of(links: [(Link, Descriptor)]) -> Text {
  links.map(((link, descriptor)) => link.text + descriptor.text).join("")
}

table Src     | text: Str                             | names_picture: Bool {
  unlisted    | ` src="img/new.jpg"`                  | true
  outside     | ` src="../new.jpg"`                   | true
  remote      | ` src="https://example.org/new.jpg"`  | true
  namesake    | ` src="data.jpg"`                     | true
  missing     | ""                                    | false
  blank       | ` src=" "`                            | false
  placeholder | ` src="data:image/gif;base64,R0lGOD"` | false
  capitals    | ` src=" DATA:,"`                      | false
}

test "a tag with no listed src loses its ladder just if that would show a listed picture instead" (
  src: Src,
  links: List<(Link, Descriptor)>,
  spacing: Spacing,
  neighbors: Neighbors,
) {
  hers = neighbors.map(each => " {each.text}").join("")
  srcset = "{spacing.text}srcset=\"{srcset_of(links)}\""
  page = "<img{spacing.text}sizes='50vw'{src.text}{srcset}{hers} width=\"9\" loading=\"eager\">"
  is_copied = src.names_picture and links.any(((link, _)) => link.is_listed)
  expect updated(page)
    == if is_copied { "<img{src.text}{hers} width=\"9\" loading=\"eager\">" } else { page }
  expect warnings(page).count(warning => warning.contains("srcset"))
    == if is_copied { 1 } else { 0 }
}

// Returns the list of files in each warning about a ladder.
pub fn losses(warnings: [Text]) -> List<Text> {
  warnings.filter_map(
    warning => copy (try warning.cut_text("srcset loses ").1).cut_text(", which").0
  )
}

test "one warning names each address that the new ladder can't draw on, once" (
  links: List<(Link, Descriptor)>,
) {
  container = each("<main>", "<div class=grid>")
  page = "{container}<img src=img/harbor.jpg srcset=\"{srcset_of(links)}\">"
  var lost = List<Text>()
  for (link, _) in links {
    if link.lost is some(name) { lost.push_unique(name) }
  }

  expect losses(warnings(page)).join("|") == lost.join(", ")
  expect warnings(page).size == min(lost.size, 1)
  expect warnings(updated(page)).is_empty()
}
