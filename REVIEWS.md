# Reviews

Bugs 1 to 5 below have been fixed, and the owner has settled points 1, 2, 3, 9 and 10.

## 2027-01-07, of 11141dd
Tried on the built program: 34 spellings of `shows`, and odd CSV; slideshows and lightboxes in many kinds of
markup; lookalike tags in comments, scripts and attributes; odd addresses; links, cut files, and four runs at
once; 100,000 pictures, 200,000 nested elements and a 30 MB `src`, each in under a second. On 4,000 random
damaged pages nothing panicked, a second run changed nothing, and `shows` changed only `loading`. What a
browser does is taken from the HTML standard, and wasn't seen in one.

### Bugs
Both are on valid HTML, and give exit code 0 and no warning. Run
`tmp/main --files f.csv --containers c.csv -n p.html`, with:

    f.csv                          c.csv
    path,width,height,bytes        container,width,shows
    a.jpg,1200,500,200000          main,1200,
    a-600.jpg,600,250,60000        .lightbox,1400,0
    b.jpg,1200,500,200000          .prints,300,
    big.jpg,1200,1000,400000

**1. A `<dialog>` lightbox after a paragraph with no `</p>` loads early, and pushes a picture off the first
screen.**

    <main><img src="a.jpg">
    <p>Click to enlarge.
    <dialog class="lightbox"><figure><img src="big.jpg"></figure></dialog>
    <img src="b.jpg"></main>

- Right: big.jpg is `lazy`, as it's in a container that shows 0. b.jpg is `eager`, as it begins 524 pixels
  down (NOTES.md, rules 4 and 12). HTML lets `</p>` be left out before a `<dialog>`, and with it written the
  program gives this answer.
- Got: big.jpg is `eager`, and b.jpg is `lazy`.

The lightbox's picture gets the wrong ladder too:

    <div class="prints"><p>Harbor<dialog class="lightbox"><figure><img src="a.jpg"></figure></dialog></div>

- Right: `srcset="a-600.jpg 600w, a.jpg 1200w"` and a size of 1200px, as its nearest container is `.lightbox`.
- Got: `srcset="a-600.jpg 600w"` and 300px, so the full-size picture is never offered.

**2. After a table section with no end tag, the next section's pictures get the wrong container.**

    <main><table><tbody class="prints"><tr><td>x<tbody><tr><td><img src="a.jpg"></table></main>

- Right: `srcset="a-600.jpg 600w, a.jpg 1200w"` and 1200px. The second `<tbody>` ends the first, so the nearest
  container is `main`.
- Got: `srcset="a-600.jpg 600w"` and 300px.

The other way round, `<thead><tr><th>Prints<tbody class="prints"><tr><td><img src="a.jpg">` gets 1200px, where
300px is right. A `shows` on that `<tbody>` is ignored too. With `</thead>` written, both are right.

### For the owner to decide
These follow the ticket, README.md or NOTES.md, but could hurt. Each was tried.

1. **A lightbox beside each thumbnail makes first-screen thumbnails late.** A container that shows 0 still
   takes its cell, or its width of a line. Sixteen 300 by 200 thumbnails in four columns are all `eager`. With
   an `<a class="lightbox">` after each, the last 6 are `lazy`, or the last 11 with no grid. Should a container
   that shows nothing take no room itself?
2. **A picture in a closed `<details>`'s `<summary>` counts as hidden,** though a browser shows it. Take 30 of
   `<details><summary><img thumbnail></summary><img full-size></details>`, and the row `details,1200,1`. All 60
   pictures are `eager`. After a logo, the 30 thumbnails still are, however far down.
3. **A lightbox before the page's other pictures** (the open question in NOTES.md). In a closed `<dialog>`, all
   8 of its pictures are `eager`. In a `<div>`, its first is `eager`, and the first picture that a visitor sees
   is `lazy` if it's below the first screen.
4. **Every element counts as a child.** In a slideshow that shows 1 and begins with its radio buttons, below a
   logo, the slide in view is `lazy`, with no warning.
5. **Another photograph can be offered as a size, with no warning:** `r-2000.jpg`, 2000 wide, for `r.jpg`, and
   likewise a tighter crop of the same shape. A `<source>` also keeps a stale file or a wrong width unremarked.
6. **A linked page's addresses start where it really is.** With `index.html` a link to `sub/p.html`,
   `img/a.jpg` gets the numbers of `sub/img/a.jpg`. A visitor to `/index.html` is sent `img/a.jpg`.
7. **Some typos nest differently than in a browser.** Slides that are links with no `</a>` count as one child,
   so all are in view. In `<span><div class="lightbox"></span>`, the stray end tag ends the lightbox.
8. **A repeated attribute keeps its second value,** against the words of rule 8 in NOTES.md:
   `width="400" width="500"` becomes `width="1200" width="500"`. It's only untidy, as a browser reads the first.

## 2027-01-07, second review, of e85f3b9
The code is the same as above, so this looked elsewhere. Tried on the built program: other ways that HTML
hides things; drawings and formulas; pictures that a script changes; camera names and labels; one document
inside another; read-only, hard-linked and oddly named pages; lists from a pipe; and a write that fails half
way, which left the page whole. 4,000 drawn ladders, with odd folder names and `<base>`, all led to the right
files by Python's URL rules. 1,500 drawn pages got the same tags with and without their optional end tags for
`p`, `li`, `dt`, `dd`, `tr`, `th` and `td`. 3,000 pages, 500,000 files, and 2,000 containers on 10,000 pictures
each took under 2 seconds. Again, what a browser does is from the HTML standard, and wasn't seen in one.

### Bugs
All are on valid HTML, and give exit code 0 and no warning. The command and the two lists are the ones above.

**3. What's hidden by `popover` or `hidden="until-found"` is taken to be shown, so the first picture that a
visitor sees loads late.**

    <main><div popover><img src="big.jpg"></div><img src="a.jpg"></main>
    <main><div hidden="until-found"><img src="big.jpg"></div><img src="a.jpg"></main>

- Right: on both pages a.jpg is `eager`. A browser shows nothing of the `<div>` when the page opens, with no
  style sheet or script, so a.jpg is the first picture, at the very top (SPEC.md; NOTES.md, rule 4). NOTES.md
  says that `hidden` takes no room. It doesn't list `popover`, which hides a lightbox as a closed `<dialog>`
  does. With a plain `hidden`, the program gives this answer.
- Got: a.jpg is `lazy`.

Later in a page, either pushes a picture off the first screen. Here b.jpg begins 500 pixels down, and is `lazy`:

    <main><img src="a.jpg"><div popover><img src="big.jpg"></div><img src="b.jpg"></main>

**4. After a `<caption>` or `<colgroup>` with no end tag, the table's pictures get the wrong container.** This
is like bugs 1 and 2, but with other elements.

    <main><table><caption class="prints">Harbor<tr><td><img src="a.jpg"></table></main>
    <main><table><colgroup class="prints"><col><tr><td><img src="a.jpg"></table></main>
    <main><p class="prints">x<search><img src="a.jpg"></search></main>

- Right: `srcset="a-600.jpg 600w, a.jpg 1200w"` and 1200px. The `<tr>` ends the caption or the group, as
  `<search>` ends the paragraph, so the nearest container is `main`. With the end tag written, the program
  gives this answer.
- Got: `srcset="a-600.jpg 600w"` and 300px, on all three, so the full-size picture is never offered.

A `<caption hidden>` with no end tag hides the whole table, so a picture 1,500 pixels down, after it, is `eager`.

**5. A drawing with an HTML label ends the paragraph that it's in,** though every end tag is written.

    <main><p class="prints"><svg><foreignObject><div>Map</div></foreignObject></svg><img src="a.jpg"></p></main>

- Right: `srcset="a-600.jpg 600w"` and 300px. A `<div>` in a `<foreignObject>` ends no paragraph outside it, so
  the picture is still in `.prints`. With a `<span>` for the `<div>`, the program gives this answer.
- Got: `srcset="a-600.jpg 600w, a.jpg 1200w"` and 1200px.

The labels take room too, where NOTES.md says that drawings take none. Between a.jpg and b.jpg in `main`, a
paragraph with a drawing of 17 such labels makes b.jpg `lazy`. In a `<div>`, 20 of them leave it `eager`.

### For the owner to decide
These follow README.md or NOTES.md, or aren't valid HTML, but could hurt. Each was tried.

9. **A picture that a script changes will stop changing,** with no warning. A browser ignores `src` once a tag
   has a `srcset` with widths. `<img src="a.jpg" onmouseover="this.src='b.jpg'">` gets a.jpg's ladder, so it
   always shows a.jpg, as would a viewer whose thumbnails set its `src`. If a 1 by 1 `blank.gif` is listed,
   `<img src="blank.gif" data-src="b.jpg">` gets `srcset="blank.gif 1w"` and a size of 1 by 1, so the photograph
   never appears. No tag can be marked to be left alone. Should there be a way, or a warning?
10. **A PHP page or a script that's named as a page can be broken,** with no backup and exit code 0. In
    `<?php if ($n > 0) { echo "<img src='a.jpg'>"; } ?>`, the new attributes' double quotes end the string. The
    same happens in a `.js` file, as `imgtags … *` would name.
11. **A listed container in a grid doesn't shrink to its cell.** With `.grid` 1200 wide in 4 columns, and 24
    cards of a 2 by 3 picture, all are `eager` on a 390 by 844 screen. Add the row `.card,300`, and each is
    estimated 300 wide in a cell of 98, so 16 of them are `lazy`.
12. **A `-` or `n/a` in the `picture` column is a label.** It joins every photograph of one shape that has it, so
    one is offered as a size of another, with no warning. So are `D85_1600.jpg` and `D85_2400.jpg`, or
    `trip-DJI_1600.jpg` and `trip-DJI_2400.jpg`, if those numbers happen to be their widths.
13. **A misspelled `column` or `show` in the container list's header is ignored,** with no warning.
14. **Alternative text in curly quotes can lose a word.** `alt=“Print width=30cm”` becomes
    `alt=“Print width="1200"`, with a warning about the width. A browser didn't read that word as her text either.
15. **A pasted snippet's own `<html><body>` never ends,** though a browser ignores those tags. Slides after it
    count as part of the same child, and a row for `body` takes the place of the container around it.
16. **A read-only page is updated,** at least for root, and a page's other hard links keep the old text.
