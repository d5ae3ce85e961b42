// A tag with `data-src` is left for its script to change.
import server/scenarios
import ./command { eager, image_tags, run_on, settle, with_site }
import ./helpers { test_site, updated, values, warnings }
import ./old_srcset { Descriptor, Link, srcset_of }
import ./page { updates }
import ./report

test "her placeholder and her rollover are left for their scripts to change" with scenarios {
  placeholder = `<img src="blank.gif" data-src="big.jpg" width="1200" height="1000"`
  rollover = `<img src="a.jpg" width="1200" height="500"`
  ladder = ` srcset="a-600.jpg 600w, a.jpg 1200w" sizes="100vw"`
  script = ` onmouseover="this.src='b.jpg'" data-src`
  page = "<main><img src=logo.png>\n{placeholder}>\n{rollover}{ladder}{script}>\n{image_tags("b")}"
  with_site(() => {
    run = settle(page)
    expect run.page.lines()[1..3]
      == ["{placeholder} {eager}>", "{rollover}{script} loading=\"lazy\">"]
    expect run.loadings() == "eager eager lazy lazy"
    expect run.warnings
      == "index.html:2: the tag has data-src, so only its loading is set\n"
        + "index.html:3: the tag has data-src, so only its loading is set\n"
        + "index.html:3: srcset offers a-600.jpg in place of the picture that a script sets, "
        + "so srcset and sizes are removed\n"
  })
}

test "a file that isn't listed is still a mistake in a tag with data-src" with scenarios {
  with_site(() => {
    outcome = run_on("<main><img src=new.gif data-src=b.jpg>")
    expect outcome.exit_code == 1 and outcome.stderr.contains("new.gif isn't in the file list")
  })
}

test "no other sign of a script keeps a tag from its ladder" {
  sign = each("data-srcset=x.jpg", "data-lazy-src=x.jpg", "onmouseover=swap()", "class=data-src")
  expect values(updated("<img src=logo.png {sign}>"), "srcset") == ["logo.png 200w"]
}

// What follows draws a page of such tags.

table Marker | text: Str {
  address    | ` data-src="img/harbor.jpg"`
  empty      | ` data-src=""`
  bare       | " data-src"
  capitals   | " DATA-SRC='x.jpg'"
}

table Declared | text: Str {
  absent       | ""
  tall         | ` width="900" height="900"`
  pixel        | ` width="1" height="1"`
}

data Swapped { marker: Marker, declared: Declared, links: List<(Link, Descriptor)> }

test "a page's listed pictures with data-src come out as they would on another site" (
  tags: List<Swapped>,
) {
  src = "src=\"{each("spacer.gif", "img/harbor.jpg")}\""
  remote = `src="//x.example/new.jpg"`
  page = each("<main>", "<main><p>{"word ".repeat(1000)}</p>")
    + tags
      .map(swapped => {
        "<img {src}{swapped.marker.text}{swapped.declared.text} "
          + "srcset=\"{srcset_of(swapped.links)}\" sizes='50vw'><img src=logo.png>"
      })
      .join("")

  expect updated(page) == updated(page.replace(" {src}", " {remote}")).replace(remote, src)
  expect warnings(page).count(warning => warning.contains("data-src")) == tags.size
  expect not report.has_mistake(updates(page, "index.html", test_site()))
}
