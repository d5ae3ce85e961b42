# Notes

## Rules that must always hold
1. A visitor never gets another picture, or another crop, in place of the one that `src` names. If an old
   `srcset` shows another listed picture and can't safely be removed, a warning says to mend it by hand. A
   missing, blank or `data:` src names no picture, so its `srcset` stays.
2. Every width that's written on my page is the one that my file list gives for that file.
3. Whether an attribute is set or removed, my captions, alternative text, other attributes and all the rest
   of the page keep their bytes. So does an image tag in my PHP or my scripts.
4. A page's first real picture, and the first that isn't hidden, always load at once, even if they're out
   of view. So does any that's estimated to begin in view on the first screen of any of my screens.
5. A ladder has no near duplicates, and leaves out no size that would be useful.
6. A page is never left half written, and a dry run writes nothing.
7. Running it again changes nothing.
8. In a tag with no typo and every value in quotes, an old value is never left behind a new one.
9. Where a container has `up_to` rows, `sizes` gives its pictures' width to within a pixel, on a screen
   of any width.
10. What's out of view never pushes another picture off the first screen. It takes no room in the estimate,
    and nor does a container that shows 0.
11. `shows` changes nothing on my page but `loading`.
12. A tag with `data-src` is never given a size or a ladder.
13. Leaving out an end tag where HTML allows it changes no answer.

## Other rules
### The lists and the options
- The lists are UTF-8, and may be separated by commas, semicolons or tabs. Widths and heights are from 1 to
  1,000,000, and `shows` from 0. A label of only invisible characters is no label.
- A mistake in a list, such as a repeated row, stops the run before any page is changed. A container with
  no plain row is reported at its first line, and a repeated `up_to` at its second.
- A number at the end of a name, alone or with `px`, may be the file's long edge. Four digits are a camera's
  number after `IMG_` or `DSC_`, or in a name of three capitals such as `NYC_1600.jpg`. `.jpg` and `.jpeg`
  are one format.
- If several plain rows match an element, the most specific wins, and then the last, as in CSS. A row for
  `body` applies even if the page leaves out that tag. A row that names a picture itself is its nearest
  container, with one column and no `shows`.
- An `up_to` row belongs to the plain row with the same name, with its classes in the same order. It
  takes nothing from that row, so a blank `columns` is 1 and a blank `shows` is all.
- `--also-screen` takes digits, a small `x` and digits, with no sign or space. Naming a screen twice is
  harmless, and no warning is repeated for another screen.

### Pages
- A page may be in UTF-8 or a one-byte encoding such as Latin-1, though a `src` is only matched as
  UTF-8. A file with a zero byte, such as a picture or UTF-16, is refused.
- A page that fails doesn't stop the others. A page that needs no change isn't rewritten.
- An image tag is in PHP if it begins after `<?php`, in any case, or `<?=`, with no `?>` between. Those
  count wherever they are, even in a string or a comment. PHP's other tags and its text count as a browser
  would read them.

### Ladders and `sizes`
- A version's address is relative if `src` is, follows the page's `<base>`, and keeps the query or
  fragment of `src`. Paths are matched with their case, and with their accents encoded as they are.
- A picture with no smaller version still gets a `srcset`, of one file. Of two smaller versions with one
  width, the lighter is offered.
- If the nearest container has only a plain row, `sizes` is a column's width, or the named file's if
  that's less. With no container it's the named file's, and the ladder is for the widest screen.
- If it has `up_to` rows, a picture's width on a screen is the lesser of the screen's and the row's, divided
  by the columns. `sizes` has an entry for each stretch of screens on which the picture grows or stays
  fixed, narrowest first. The screen on which it reaches its fixed width counts as growing. An entry with
  the next one's size is left out.

### Editing a tag
- New attributes go after a tag's last one, or straight after `<img` if the tag has a typo. That's a name
  with a quote, `<` or `=` in it, a lone name with no space before it, or one of the five values with its
  closing quote missing. A value that's already right keeps its spelling.
- In a tag with no other typo, a quoted value has only lost its closing quote if it ends with a space, a
  name and `=`, or has a `>` that's neither in parentheses nor in an SVG's `data:` address.
- A tag that holds PHP is updated. If a `>` or a quote of the code seems to end the tag or an old value,
  that's treated as a typo, so nothing is written into the code.
- An old attribute that may really be her text is kept, and the new one goes straight after `<img`,
  where a browser reads it first. That's one whose value has run on (`width="400>`, `width= alt=Dawn`),
  one after a typo, or an unquoted one among loose words (`alt=Full width view`).
- A removed attribute goes with its repeats, and with the space before it unless the rest of the tag would
  then read differently. It stays if it may really be her text, or if the rest would read differently even
  with the space.

### Warnings
- There's a warning when a `width` or `height` is replaced, when a picture is in no listed container, and
  when `src` is narrower than a column gets on any screen although a larger version is listed.
- When a `srcset` is replaced, one warning names each of its files that the new ladder can't draw on: one
  that's unlisted, on another site, another picture, crop or format, or no narrower than the file in `src`
  without being that file. It says how versions are joined, and leaves the exit code alone. It doesn't
  name a `data:` placeholder, or a version that's only a near duplicate or more than the container needs.
- An unlisted file gives exit code 1 even in a tag with `data-src`, which needs no value.

### The estimate
- A tag with a missing or blank `src` isn't a real picture. Nor is one whose width and height are each 0 or
  1, by the file list if it's listed and has no `data-src`, or else by its own attributes, where `1%` isn't
  1. Nothing is lazy on a page with no real picture.
- Text is estimated at 8 pixels a character and 24 a line. Pictures share a line while they fit, and
  so do listed elements that aren't blocks, such as links and table cells. Players, drawings, frames and
  text boxes take no room. A tag that only gets `loading` takes the room of its own `width` and `height`.
- Each screen is estimated by itself, with the rows that apply on it, and a container that's wider than the
  screen shrinks to it. A row of one column isn't a grid, so small pictures may share a line in it.
- A picture is hidden under `hidden` or `popover` with any value or none, an inline `display: none`,
  `<template>`, `<noscript>` or a closed `<dialog>`, or as a video's fallback. An inline `display` overrides
  `hidden` and `popover`. A hidden picture takes no room, and its `loading` goes by where it would begin.
- A closed `<details>` is estimated as if it were open and held only its first `<summary>` child, and the
  rest of it is hidden. For `shows`, that summary is its first child, wherever it's written.
- `shows` counts children as they're written, so a hidden one, a `<br>`, a `<script>` or a `<source>` is
  one, and a comment or a `<tbody>` that's left out isn't. Once the last child in view has ended, all the
  rest is out of view, at any depth, text included. A container that shows 0 takes no cell and ends no line,
  but is still its parent's child.
- If a page leaves out `<body>`, the body's children start at the first text or element that can't be in
  a head. `<html>` and `<head>` are never among them.
