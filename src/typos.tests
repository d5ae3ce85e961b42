// A tag with a typo keeps her words.
import server/scenarios
import ./command { run_on, with_site }
import ./helpers { updated, values, warnings }
import ./tag { stripped, with_width }

test "her alternative text stays whole, with a stray quote or with no quotes" with scenarios {
  page = """
    <main><img src="a.jpg" alt='Ann's width chart'>
    <img src="a.jpg" alt=Full width view></main>

    """
  preview = """
    index.html:1: <img loading="eager" sizes="(max-width: 1200px) 100vw, 1200px" srcset="a-600.jpg 600w, a.jpg 1200w" height="500" width="1200" src="a.jpg" alt='Ann's width chart'>
    index.html:2: <img width="1200" src="a.jpg" alt=Full width view height="500" srcset="a-600.jpg 600w, a.jpg 1200w" sizes="(max-width: 1200px) 100vw, 1200px" loading="eager">
    index.html: would update 2 of 2 image tags

    """
  with_site(() => {
    outcome = run_on(page, arguments: "-n")
    expect outcome.exit_code == 0 and outcome.stdout == preview
  })
}

test "text with a typo in it isn't split" {
  expect with_width("<img alt=>") == `<img width="8" alt=>`
  expect with_width(`<img alt="the "blue" hour">`) == `<img width="8" alt="the "blue" hour">`
  expect with_width(`<img alt="a"=b c>`) == `<img width="8" alt="a"=b c>`
  expect with_width("<img alt='Ann's >") == `<img width="8" alt='Ann's >`
  expect with_width("<img src=a <figcaption>") == `<img width="8" src=a <figcaption>`
}

test "a word in text with a stray quote isn't taken for the attribute" {
  text = each(`alt='Ann's width chart'`, `alt="the "full Width view""`)
  expect with_width("<img {text}>") == "<img width=\"8\" {text}>"
  expect with_width("<img width=3 {text}>") == "<img width=\"8\" {text}>"
}

test "a word in text with no quotes isn't taken for the attribute" {
  text = each("alt=Full width view", "alt=“Full width view”", "alt=Print width=40 cm")
  expect with_width("<img {text}>") == "<img width=\"8\" {text}>"
}

test "nor is a measurement in text with a stray quote, or the next tag's own width" {
  text = each(
    `alt='Ann's print, width=40 cm'`,
    `alt="A 12" width=30 cm print"`,
    `alt="12" width`,
    `alt="Dawn><video src="v.mp4" width="640"`,
    `alt="Dawn" <video width="640"`,
  )

  expect with_width("<img {text}>") == "<img width=\"8\" {text}>"
}

test "an old value that has run on into her text isn't overwritten" {
  text = each(
    `width="400><figcaption>Dawn</figcaption><img src="b.jpg"`,
    `width="400><!-- a 12" print --`,
    `width="400>A print, 12" `,
    `width="400 alt="Dawn"`,
    `width="400 alt="`,
    `height="300 alt="Width of the bay"`,
    `width= alt="Dawn"`,
    `width= alt=Dawn`,
    `width=400<figcaption`,
  )

  expect with_width("<img {text}>") == "<img width=\"8\" {text}>"
}

test "one that may be her text stays, and so does one that keeps two others apart" {
  text = each(
    `srcset="x 800w alt="Dawn"`,
    `sizes="9px><figcaption>Dawn</figcaption><img src="b.jpg"`,
    `alt='Ann's sizes chart'`,
    `alt=All sizes sold`,
    `alt='Ann's' srcset="x"`,
    `alt srcset="x" ="y"`,
  )

  expect stripped("<img {text}>") == "<img {text}>"
  expect stripped("<img srcset='x' sizes='y' {text}>") == "<img {text}>"
}

// What follows draws a tag with one typo. It knows which bytes she meant as text, whatever a
// browser makes of them.

table Word | text: Str {
  plain    | "Dawn"
  width    | "width"
  height   | "Height"
  sizes    | "sizes"
  measure  | "width=40 cm"
  owner    | "Ann's"
  inches   | `12"`
}

type Words = List<Word> where 1 <= it.size <= 4

table Stale | key: Str  | value: Str {
  width     | "width"   | "400"
  height    | "height"  | "300"
  srcset    | "srcset"  | "x.jpg?v=2"
  sizes     | "sizes"   | "50vw"
  loading   | "loading" | "lazy"
}

type Field = stale(Stale) | alt(Words) | class(Words)
type Fields = List<Field> where 1 <= it.size <= 4

// What goes around a value. `unclosed` also leaves out the tag's >, if its field is the last.
table Typo   | before: Str | after: Str {
  double     | `"`         | `"`
  single     | "'"         | "'"
  curly      | "“"         | "”"
  unquoted   | ""          | ""
  no_opening | ""          | `"`
  no_closing | `"`         | ""
  mismatched | `"`         | "'"
  no_value   | ""          | ""
  unclosed   | `"`         | `"`
}

fn phrase(words: Words) -> Text { words.map(word => word.text).join(" ") }

// Only the field with the typo has a stray quote, so that there's one mistake to a tag.
fn field_text(field: Field, typo: Typo?) -> Text {
  (key, value) = match field {
    :stale(stale) => (stale.key, copy stale.value)
    :alt(words) => ("alt", phrase(words))
    :class(words) => ("class", phrase(words))
  }

  match typo {
    none => "{key}=\"{value.replace("\"", "&quot;")}\""
    some(:no_value) => "{key}="
    some(slip) => "{key}={slip.before}{value}{slip.after}"
  }
}

// `hers` is her own attributes, and `rest` is what follows the tag.
data Mistyped { page: Text, hers: List<Text>, rest: Text }

fn mistyped(src: Str, fields: Fields, faulty: Size, typo: Typo, caption: Words) -> Mistyped {
  var page = "<img src=\"{src}\"", hers = List<Text>()
  for at, field in fields {
    text = field_text(field, if at == faulty { typo } else { none })
    page.add(" {text}")
    if field is not :stale(_) { hers.push(text) }
  }

  rest = "<figcaption>{phrase(caption)}</figcaption><video src=\"v.mp4\" width=\"640\"></video>"
  page.add(if typo == :unclosed and faulty == fields.size - 1 { "\n{rest}" } else { ">{rest}" })
  Mistyped { page, hers, rest }
}

fn expect_text_kept(fields: Fields, faulty: Size, typo: Typo, caption: Words) {
  Mistyped { page, hers, rest } = mistyped("img/harbor.jpg", fields, faulty, typo, caption)
  changed = updated(page)
  for text in hers { expect changed.count(text) >= page.count(text) }
  expect changed.ends_with(rest)
  expect values(changed, "width") == values(page, "width").map(_ => copy "1600")
  expect updated(changed) == changed

  // What a run wrote is replaced by the next, so old values never pile up.
  expect updated(changed.replace("1600", "1700").replace("eager", "lazy")) == changed
}

test "wherever a tag has a typo, her words and all that follows keep their bytes" (
  fields: Fields,
  caption: Words,
) {
  for faulty in 0..fields.size {
    for typo in Typo.all { expect_text_kept(fields, faulty, typo, caption) }
  }
}

fn expect_copy_mended(fields: Fields, faulty: Size, typo: Typo, caption: Words) {
  drawn = mistyped("new.jpg", fields, faulty, typo, caption)
  page = drawn.page.replace("x.jpg?v=2", "img/harbor-800.jpg 800w")
  changed = updated(page)
  for text in drawn.hers { expect changed.count(text) >= page.count(text) }
  expect changed.ends_with(drawn.rest)
  expect updated(changed) == changed
  if values(changed, "srcset").any(list => list.starts_with("img/harbor-800.jpg ")) {
    expect warnings(page).any(warning => warning.contains("by hand"))
  }
}

test "wherever a copied tag has a typo, her words stay, and she's told if the old picture does" (
  drawn: Fields,
  caption: Words,
) {
  var fields = copy drawn
  fields[each(0, fields.size - 1)] = :stale(:srcset)
  for faulty in 0..fields.size {
    for typo in Typo.all { expect_copy_mended(fields, faulty, typo, caption) }
  }
}
