# Reviews

## 2027-01-07, of 11141dd
Tried on the built program: 34 spellings of `shows`, and odd CSV; slideshows and lightboxes in many kinds of
markup; lookalike tags in comments, scripts and attributes; odd addresses; links, cut files, and four runs at
once; 100,000 pictures, 200,000 nested elements and a 30 MB `src`, each in under a second. On 4,000 random
damaged pages nothing panicked, a second run changed nothing, and `shows` changed only `loading`. What a
browser does is taken from the HTML standard, and wasn't seen in one.

### Bugs
Both are on valid HTML, and give exit code 0 and no warning. Run
`tmp/main --files f.csv --containers c.csv -n p.html`, with:

    f.csv                          c.csv
    path,width,height,bytes        container,width,shows
    a.jpg,1200,500,200000          main,1200,
    a-600.jpg,600,250,60000        .lightbox,1400,0
    b.jpg,1200,500,200000          .prints,300,
    big.jpg,1200,1000,400000

**1. A `<dialog>` lightbox after a paragraph with no `</p>` loads early, and pushes a picture off the first
screen.**

    <main><img src="a.jpg">
    <p>Click to enlarge.
    <dialog class="lightbox"><figure><img src="big.jpg"></figure></dialog>
    <img src="b.jpg"></main>

- Right: big.jpg is `lazy`, as it's in a container that shows 0. b.jpg is `eager`, as it begins 524 pixels
  down (NOTES.md, rules 4 and 12). HTML lets `</p>` be left out before a `<dialog>`, and with it written the
  program gives this answer.
- Got: big.jpg is `eager`, and b.jpg is `lazy`.

The lightbox's picture gets the wrong ladder too:

    <div class="prints"><p>Harbor<dialog class="lightbox"><figure><img src="a.jpg"></figure></dialog></div>

- Right: `srcset="a-600.jpg 600w, a.jpg 1200w"` and a size of 1200px, as its nearest container is `.lightbox`.
- Got: `srcset="a-600.jpg 600w"` and 300px, so the full-size picture is never offered.

**2. After a table section with no end tag, the next section's pictures get the wrong container.**

    <main><table><tbody class="prints"><tr><td>x<tbody><tr><td><img src="a.jpg"></table></main>

- Right: `srcset="a-600.jpg 600w, a.jpg 1200w"` and 1200px. The second `<tbody>` ends the first, so the nearest
  container is `main`.
- Got: `srcset="a-600.jpg 600w"` and 300px.

The other way round, `<thead><tr><th>Prints<tbody class="prints"><tr><td><img src="a.jpg">` gets 1200px, where
300px is right. A `shows` on that `<tbody>` is ignored too. With `</thead>` written, both are right.

### For the owner to decide
These follow the ticket, README.md or NOTES.md, but could hurt. Each was tried.

1. **A lightbox beside each thumbnail makes first-screen thumbnails late.** A container that shows 0 still
   takes its cell, or its width of a line. Sixteen 300 by 200 thumbnails in four columns are all `eager`. With
   an `<a class="lightbox">` after each, the last 6 are `lazy`, or the last 11 with no grid. Should a container
   that shows nothing take no room itself?
2. **A picture in a closed `<details>`'s `<summary>` counts as hidden,** though a browser shows it. Take 30 of
   `<details><summary><img thumbnail></summary><img full-size></details>`, and the row `details,1200,1`. All 60
   pictures are `eager`. After a logo, the 30 thumbnails still are, however far down.
3. **A lightbox before the page's other pictures** (the open question in NOTES.md). In a closed `<dialog>`, all
   8 of its pictures are `eager`. In a `<div>`, its first is `eager`, and the first picture that a visitor sees
   is `lazy` if it's below the first screen.
4. **Every element counts as a child.** In a slideshow that shows 1 and begins with its radio buttons, below a
   logo, the slide in view is `lazy`, with no warning.
5. **Another photograph can be offered as a size, with no warning:** `r-2000.jpg`, 2000 wide, for `r.jpg`, and
   likewise a tighter crop of the same shape. A `<source>` also keeps a stale file or a wrong width unremarked.
6. **A linked page's addresses start where it really is.** With `index.html` a link to `sub/p.html`,
   `img/a.jpg` gets the numbers of `sub/img/a.jpg`. A visitor to `/index.html` is sent `img/a.jpg`.
7. **Some typos nest differently than in a browser.** Slides that are links with no `</a>` count as one child,
   so all are in view. In `<span><div class="lightbox"></span>`, the stray end tag ends the lightbox.
8. **A repeated attribute keeps its second value,** against the words of rule 8 in NOTES.md:
   `width="400" width="500"` becomes `width="1200" width="500"`. It's only untidy, as a browser reads the first.
