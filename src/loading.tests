import server/scenarios
import ./command { eager, filling, harbor_dimensions, harbor_srcset, image_tags, settle, with_site }
import ./helpers { Sight, updated, values }

// `top` is on a screen that's 900 pixels high.
fn shown(top: Int, is_hidden: Bool = false) -> Candidate {
  place = layout.Place { top, width: 600, container: none, is_hidden, is_beyond_shows: false }
  Candidate { estimate: Estimate { place, is_on_first_screen: top < 900 }, is_real: true }
}

fn hidden(top: Int) -> Candidate { shown(top, is_hidden: true) }

test "a picture is late if it begins below the first screen" {
  expect choose([shown(0), shown(899), shown(900), hidden(901)]) == [:eager, :eager, :lazy, :lazy]
  expect choose([]).is_empty()
}

test "the first picture that's shown loads at once, however far down it is" {
  expect choose([shown(5000), shown(5000)]) == [:eager, :lazy]
  expect choose([hidden(5000), shown(5000), shown(5000)]) == [:eager, :eager, :lazy]
}

test "pictures below the first screen load late" {
  harbor = "<img src=img/harbor.jpg>"
  expect values(updated("<main>{harbor.repeat(3)}"), "loading") == ["eager", "eager", "lazy"]
  expect values(updated("<main><p>{"word ".repeat(2000)}</p>{harbor.repeat(2)}"), "loading")
    == ["eager", "lazy"]
}

test "an empty tag or a counter's pixel isn't the first picture" {
  start = `<main><img id="zoom"><img src="https://example.org/count.gif" width="1" height="1">`
  page = "{start}<p>{"word ".repeat(2000)}</p>{"<img src=img/harbor.jpg>".repeat(2)}"
  expect values(updated(page), "loading") == ["eager", "eager", "eager", "lazy"]
}

test "below the first screen, all loads late after the first real picture but the first shown" (
  sights: List<Sight>,
) {
  page = updated("<main><p>{"word ".repeat(1000)}</p>{sights.map(sight => sight.text).join("")}")
  first = sights.find_where(sight => sight.is_picture) else sights.size
  first_shown = sights.find_where(sight => sight.is_picture and sight is not :hidden | :boxed)
  for at, value in values(page, "loading") {
    expect value == if at <= first or first_shown == at { "eager" } else { "lazy" }
  }

  expect updated(page) == page
}

test "her first photograph loads at once, after a lightbox, a counter and a spacer" with scenarios {
  counter = `<img src="https://example.org/count.gif" width="1" height="1"`
  spacer = `width="1" height="1" srcset="blank.gif 1w" sizes="(max-width: 1px) 100vw, 1px"`
  logo = `width="200" height="60" srcset="logo.png 200w" sizes="(max-width: 200px) 100vw, 200px"`
  harbor = "{harbor_dimensions} {harbor_srcset} sizes=\"{filling(1200)}\""
  tags: List<(Text, Text)> = [
    ("<main><img id=zoom>", "<main><img id=zoom {eager}>"),
    ("{counter}><p>An introduction.</p>", "{counter} {eager}><p>An introduction.</p>"),
    ("<img src=blank.gif>", "<img src=blank.gif {spacer} {eager}>"),
    ("<img src=img/harbor.jpg>", "<img src=img/harbor.jpg {harbor} {eager}>"),
    ("<img src=logo.png>", "<img src=logo.png {logo} loading=\"lazy\">"),
  ]

  with_site(() => {
    page = tags.map(pair => copy pair.0).join("\n")
    run = settle(page, arguments: "--screen-height 20", exit_code: 1)
    expect run.page == tags.map(pair => copy pair.1).join("\n")
    expect run.ladder_warnings() == (0, 0)
  })
}

test "a page's first picture loads at once even in a lightbox" with scenarios {
  (box, between, expected) = each(
    ("div", "", "eager lazy eager"),
    ("div", "word ".repeat(2000), "eager lazy lazy"),
    ("dialog", "", "eager lazy eager"),
  )

  page = "<main><{box} class=lightbox>{image_tags("big b")}</{box}>{between}{image_tags("c")}"
  with_site(() => { expect settle(page).loadings() == expected })
}

test "of a closed lightbox at the top of her page, only the first picture loads at once"
    with scenarios {
  page = "<dialog class=lightbox>{image_tags("big a b")}</dialog>"
    + "<main><p>{"<br>x".repeat(40)}</p>{image_tags("a b")}"
  with_site(() => {
    expect settle(page).loadings() == "eager lazy lazy eager lazy"
    expect settle("<div class=lightbox>{image_tags("big a")}</div><main>{image_tags("b")}")
        .loadings()
      == "eager lazy eager"
  })
}
