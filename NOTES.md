# Notes

## Open questions
- Should an old value that holds PHP always be kept? Most are, as the `>` of `?>` looks like a typo. But
  `sizes="(max-width: <?= $w ?>px) 100vw"` shows none, so rule 8 wins for now, and it's replaced whole.

## Rules that must always hold
1. A visitor never gets another picture, or another crop, in place of the one that I chose.
2. Every width that's written on my page is the one that my file list gives for that file.
3. My captions, alternative text, other attributes and all the rest of the page keep their bytes.
4. A page's first real picture, and the first that isn't hidden, always load at once, even if they're out
   of view. So does any that's estimated to begin in view on the first screen of any of my screens.
5. A ladder has no near duplicates, and leaves out no size that would be useful.
6. A page is never left half written, and a dry run writes nothing.
7. Running it again changes nothing.
8. In a tag with no typo and every value in quotes, an old value is never left behind a new one.
9. An image tag never offers another listed picture than the one that its `src` names, unless a warning
   says to mend it by hand. A missing, blank or `data:` src names no picture, so its `srcset` stays.
10. Removing an attribute changes no other attribute, and none of my words.
11. Where a container has `up_to` rows, `sizes` gives its pictures' width to within a pixel, on a screen
    of any width.
12. What's out of view never pushes another picture off the first screen.
13. `shows` changes nothing on my page but `loading`.
14. A tag with `data-src` is never given a size or a ladder.
15. An image tag in my PHP or my scripts keeps its bytes.
16. Leaving out an end tag where HTML allows it changes no answer.
17. A container that shows 0 takes no room in the estimate.

## Other rules
- A tag whose file isn't listed, or is on another site, or that has `data-src`, only gets `loading`, and a
  warning. Its own `width` and `height` say how much room it takes. An unlisted file is a mistake, with
  exit code 1, even in a tag with `data-src`.
- If such a tag's `srcset` names a listed file, its `srcset` and `sizes` are removed, repeats included,
  with a warning. Nothing is removed if `src` is missing, blank or a `data:` placeholder.
- A removed attribute goes with the space before it, unless the rest of the tag would then read
  differently. It stays if it may really be her text, or if the rest would read differently even with
  the space. The warning then says to remove it by hand.
- Nothing larger than the file in `src` is offered.
- A hand-written `width`, `height`, `srcset`, `sizes` or `loading` is replaced, like one that an earlier
  run wrote.
- When a `srcset` is replaced, one warning names each of its files that the new ladder can't draw on: one
  that's unlisted, on another site, another picture, crop or format, or no narrower than the file in `src`
  without being that file. It says how versions are joined, and leaves the exit code alone. It doesn't
  name a `data:` placeholder, or a version that's only a near duplicate or more than the container needs.
- A tighter crop of the same shape needs its own name or label.
- A number at the end of a name is a size if it's the file's own width or long edge, and the name isn't
  a camera's. So `regatta-2000.jpg`, 2000 wide, is a size of `regatta.jpg`, unless it has its own label.
- Only `<img>` tags are changed. A `<picture>`'s `<source>` tags are left as they were written, and
  their widths aren't checked.
- A full address is taken to be on another site, even if the site is her own. With
  `<base href="https://…">`, every tag only gets `loading`, and a warning.
- A picture with no smaller version still gets a `srcset`, of one file.
- If the nearest container has only a plain row, `sizes` is a column's width, or the named file's if
  that's less. With no container it's the named file's, and the ladder is for the widest screen.
- If it has `up_to` rows, `sizes` has an entry for each stretch of screens on which the picture grows or
  stays fixed, narrowest first. The screen on which it reaches its fixed width counts as growing. An
  entry with the next one's size is left out. The ladder, and the warning that `src` is too narrow, go by
  the widest that a column gets on any screen.
- A version's address is relative if `src` is, follows the page's `<base>`, and keeps the query or
  fragment of `src`. Paths are matched with their case, and with their accents encoded as they are.
- `.jpg` and `.jpeg` are one format. Of two smaller versions with one width, the lighter is offered.
- If several plain rows match an element, the most specific wins, and then the last, as in CSS. A row for
  `body` applies even if the page leaves out that tag.
- An `up_to` row belongs to the plain row with the same name, with its classes in the same order. It
  takes nothing from that row, so a blank `columns` is 1 and a blank `shows` is all. A container with no
  plain row is reported at its first line, and a repeated `up_to` at its second.
- Hidden pictures (`hidden` or `popover` with any value or none, an inline `display: none`, `<template>`,
  `<noscript>`, a closed `<dialog>`, a video's fallback) take no room. Their ladders and `sizes` follow
  their containers, hidden or not. An inline `display` overrides `hidden` and `popover`.
- A closed `<details>` is estimated as if it were open and held only its first `<summary>` child, and the
  rest of it is hidden. For `shows`, that summary is its first child, wherever it's written.
- Nothing is lazy until after the first real picture, hidden or not, so nothing is on a page with none. A
  tag with a missing or blank `src` isn't one. Nor is one whose width and height are each 0 or 1, by the
  file list if it's listed and has no `data-src`, or else by its own attributes, where `1%` isn't 1. A logo
  is one.
- `shows` counts children as they're written, so a `<br>`, a `<script>` or a `<source>` is one, and a
  comment or a `<tbody>` that's left out isn't. Text is in view until the last child in view has ended.
- If a page leaves out `<body>`, the body's children start at the first text or element that can't be in
  a head. `<html>` and `<head>` are never among them.
- Each screen is estimated by itself, with the rows that apply on it, and a tag is only lazy if it would
  be on all of them. A row of one column isn't a grid, so small pictures may share a line in it.
- `--also-screen` takes digits, a small `x` and digits, with no sign or space. Naming a screen twice is
  harmless, and no warning is repeated for another screen.
- For the estimate, a container that's wider than the screen shrinks to it. Its pictures' ladders and
  `sizes` still follow its listed rows.
- Text is estimated at 8 pixels a character and 24 a line. Pictures share a line while they fit, and
  so do listed elements that aren't blocks, such as links and table cells. Players, drawings, frames and
  text boxes take no room.
- New attributes go after a tag's last one, or straight after `<img` if the tag has a typo such as a
  stray quote. A value that's already right keeps its spelling.
- An old attribute that may really be her text is kept, and the new one goes straight after `<img`,
  where a browser reads it first. That's one whose value has run on (`width="400>`, `width= alt=Dawn`),
  one after a typo, or an unquoted one among loose words (`alt=Full width view`).
- `<?php` counts in any case, and wherever it is, even in a comment. Only image tags are passed over in PHP.
  Its other tags and its text count as a browser would read them.
- A tag that holds PHP is updated. If a `>` or a quote of the code seems to end the tag or an old value,
  that's treated as a typo, so nothing is written into the code.
- In a tag with no other typo, a quoted value has only run on if it ends with a space, a name and `=`,
  or has a `>` that's neither in parentheses nor in an SVG's `data:` address.
- There's a warning when a `width` or `height` is replaced, when a picture is in no listed container,
  and when `src` is narrower than its container although a larger version is listed.
- A page may be in UTF-8 or a one-byte encoding such as Latin-1, though a `src` is only matched as
  UTF-8. A file with a zero byte, such as a picture or UTF-16, is refused.
- A page that's a link is updated where it really is, which has to be inside the site's folder. It's
  refused if the link or its target is named like a script.
- A mistake in a list, such as a repeated row, stops the run before any page is changed. A page that
  fails doesn't stop the others. A page that needs no change isn't rewritten.
- The lists are UTF-8, and may be separated by commas, semicolons or tabs. Other columns are ignored.
  Widths and heights are from 1 to 1,000,000. A label of only invisible characters is no label.
