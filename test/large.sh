#!/bin/sh
# Runs the built program, $PROGRAM, on far more than any portfolio holds. It runs in an empty folder.
set -eu

pictures=20000
lists='--files files.csv --containers containers.csv'

awk -v n=$pictures 'BEGIN {
  print "path,width,height,bytes"
  for (i = 0; i < n; i++) {
    for (w = 3600; w >= 450; w /= 2) printf "img/p%d-%d.jpg,%d,%d,%d\n", i, w, w, w * 2 / 3, w * 99
    printf "img/p%d-600.jpg,600,600,50000\n", i
  }
}' > files.csv
printf 'container,width,columns\nmain,1200,\n.grid,1200,2\n' > containers.csv

awk -v n=$pictures 'BEGIN {
  print "<main><div class=grid>"
  for (i = 0; i < n; i++) printf "<figure><img src=\"img/p%d-3600.jpg\" alt=\"%d\"></figure>\n", i, i
}' > gallery.html
cp gallery.html original.html

"$PROGRAM" $lists gallery.html > out
grep -qx "gallery.html: updated 20,000 of 20,000 image tags" out

# Each row is 400 pixels tall, so three rows of two begin on the first screen.
[ "$(grep -c 'loading="eager"' gallery.html)" = 6 ]
[ "$(grep -c 'srcset="[^ ]* 450w, [^ ]* 900w, [^ ]* 1800w"' gallery.html)" = $pictures ]
sed 's/ width=[^>]*>/>/' gallery.html | cmp - original.html

# Every tag is copied, and pointed at a picture that isn't listed.
sed 's/src="img/src="new/' gallery.html > copied.html
code=0
"$PROGRAM" $lists copied.html > out 2> err || code=$?
[ $code = 1 ]
[ "$(grep -c 'srcset and sizes are removed' err)" = $pictures ]
sed 's/src="img/src="new/; s/ srcset=.* loading=/ loading=/' gallery.html | cmp - copied.html

# One warning names every file of a very long srcset.
awk 'BEGIN {
  printf "<main><img src=img/p0-3600.jpg srcset=\""
  for (i = 0; i < 100000; i++) printf "old%d.jpg %dw, ", i, i
  print "\">"
}' > long.html

"$PROGRAM" $lists long.html > out 2> err
[ "$(grep -o 'old[0-9]*\.jpg' err | wc -l)" -eq 100000 ]

# Deep nesting, stray end tags and a tag with very many attributes mustn't take quadratic time.
awk 'BEGIN {
  for (i = 0; i < 200000; i++) printf "<main><span><li></b>"
  printf "<img src=img/p0-3600.jpg"
  for (i = 0; i < 100000; i++) printf " a%d=1", i
  print ">"
}' > tangled.html

"$PROGRAM" $lists tangled.html > out
grep -qx 'tangled.html: updated 1 of 1 image tag' out
