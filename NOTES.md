# Notes

## Open questions
- **Should a ladder hold versions larger than the file in `src`?** The spec says "smaller versions",
  so it doesn't. `src` names the largest version that a page may show.
- **Should a hand-written `width`, `height`, `srcset`, `sizes` or `loading` survive?** It doesn't,
  since it can't be told from a stale value that an earlier run wrote. A display size belongs in CSS.
- **How is a tighter crop with the same proportions recognized?** Dimensions can't show it. It needs
  a name of its own, or its own label in the file list.

## Rules that must always hold
1. A visitor never gets another picture, or another crop, in place of the one that I chose.
2. Every width that's written on my page is the one that my file list gives for that file.
3. My captions, alternative text, other attributes and all the rest of the page keep their bytes.
4. A page's first picture always loads immediately, and so does any that's estimated to begin on the
   first screen.
5. A ladder has no near duplicates, and leaves out no size that would be useful.
6. A page is never left half written, and a dry run writes nothing.
7. Running it again changes nothing.
