import ./helpers { updated, values }

test "addresses start from the page's folder, or from its first base element" {
  expect values(updated("<img src=../img/harbor-400.jpg>", "trips/oslo.html"), "srcset")
    == ["../img/harbor-400.jpg 400w"]
  expect values(updated("<base href=img/><base href=x/><img src=harbor-400.jpg>"), "srcset")
    == ["harbor-400.jpg 400w"]
  expect values(
    updated("<base href=x/><img src=../../img/harbor-400.jpg>", "trips/a.html"),
    "srcset",
  ) == ["../../img/harbor-400.jpg 400w"]
}

test "only a base element that a browser obeys moves addresses" {
  inert = each(
    "<template><base href=x/></template>",
    "<template><template></template><p><base href=x/></template>",
    "<svg><base href=x/></svg>",
    "<base target=_blank>",
  )

  expect values(updated("{inert}<base href=img/><img src=harbor-400.jpg>"), "srcset")
    == ["harbor-400.jpg 400w"]
}

test "a picture that isn't listed only has its loading set, and takes the room that it declares" {
  src = each("src=x.jpg", "src=../x.jpg", "src=//x.example/img/harbor.jpg", "src=''", "alt=x")
  first = `<img src=first.jpg loading="eager">`
  expect updated("{first}<img {src} width=1440 height=900 loading=lazy><br><img {src}>")
    == "{first}<img {src} width=1440 height=900 loading=\"eager\"><br><img {src} loading=\"lazy\">"
}

test "a declared size moves the next picture down by its height, and only if it's in pixels" {
  (size, next) = each(
    ("width=1000 height=899", "eager"),
    ("width=100 height=900", "lazy"),
    ("width=' 100px' height=900px", "lazy"),
    ("width=100% height=900", "eager"),
  )

  expect values(updated("<img src=x.jpg {size}><br><img>"), "loading") == ["eager", next]
}
