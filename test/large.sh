#!/bin/sh
# Runs the built program, $PROGRAM, on far more than any portfolio holds. It runs in an empty folder.
set -eu

pictures=20000
lists='--files files.csv --containers containers.csv'

awk -v n=$pictures 'BEGIN {
  print "path,width,height,bytes"
  for (i = 0; i < n; i++) {
    for (w = 3600; w >= 450; w /= 2) printf "img/p%d-%d.jpg,%d,%d,%d\n", i, w, w, w * 2 / 3, w * 99
    printf "img/p%d-600.jpg,600,600,50000\n", i
  }
}' > files.csv
printf 'container,width,columns\nmain,1200,\n.grid,1200,2\n' > containers.csv

awk -v n=$pictures 'BEGIN {
  print "<main><div class=grid>"
  for (i = 0; i < n; i++) printf "<figure><img src=\"img/p%d-3600.jpg\" alt=\"%d\"></figure>\n", i, i
}' > gallery.html
cp gallery.html original.html

"$PROGRAM" $lists gallery.html > out
grep -qx "gallery.html: updated 20,000 of 20,000 image tags" out

# Each row is 400 pixels tall, so three rows of two begin on the first screen.
[ "$(grep -c 'loading="eager"' gallery.html)" = 6 ]
[ "$(grep -c 'srcset="[^ ]* 450w, [^ ]* 900w, [^ ]* 1800w"' gallery.html)" = $pictures ]
sed 's/ width=[^>]*>/>/' gallery.html | cmp - original.html

# On a phone the grid has one column and each picture is 260 pixels tall, so eight begin on this one.
printf 'container,width,columns,up_to\nmain,1200,,\n.grid,1200,2,\n.grid,1200,1,600\n' > phone.csv
cp original.html phone.html
"$PROGRAM" --files files.csv --containers phone.csv --also-screen 390x2000 --also-screen 768x700 \
  phone.html > out
[ "$(grep -c 'loading="eager"' phone.html)" = 8 ]
sizes='(max-width: 600px) 100vw, (max-width: 1200px) calc(100vw / 2), 600px'
[ "$(grep -cF "sizes=\"$sizes\"" phone.html)" = $pictures ]

# The grid shows one picture, or three on a phone, and nothing changes but loading.
printf '%s\n' container,width,columns,up_to,shows main,1200,,, .grid,1200,2,,1 .grid,1200,1,600,3 \
  > shows.csv
cp original.html shows.html
"$PROGRAM" --files files.csv --containers shows.csv --also-screen 390x2000 shows.html > out
[ "$(grep -c 'loading="eager"' shows.html)" = 3 ]
sed 's/"lazy"/"eager"/' phone.html > phone_eager.html
sed 's/"lazy"/"eager"/' shows.html | cmp - phone_eager.html

# The largest shows is counted exactly, and a picture far inside the next child is out of view.
printf 'container,width,shows\nmain,1200,1000000\n' > million.csv
awk 'BEGIN {
  printf "<img src=img/p0-450.jpg><main>"
  for (i = 1; i < 1000000; i++) printf "<br>"
  print "\n<img src=img/p1-3600.jpg>"
  for (i = 0; i < 200000; i++) printf "<div>"
  print "<img src=img/p2-3600.jpg>"
}' > million.html

"$PROGRAM" --files files.csv --containers million.csv --screen-height 9000 million.html > out 2> err
[ "$(grep -oE 'eager|lazy' million.html | tr '\n' ' ')" = 'eager eager lazy ' ]

# A container has a row for every up_to that there can be, widest first.
awk 'BEGIN {
  print "container,width,columns,up_to\nmain,1200,,"
  for (i = 1000000; i >= 1; i--) printf "main,1200,2,%d\n", i
}' > every.csv

echo '<main><img src=img/p0-3600.jpg>' > every.html
"$PROGRAM" --files files.csv --containers every.csv --also-screen 1000000x1000000 every.html > out
sizes='(max-width: 1200px) calc(100vw / 2), (max-width: 1000000px) 600px, 1200px'
grep -qF "sizes=\"$sizes\"" every.html

# Every tag is copied, and pointed at a picture that isn't listed.
sed 's/src="img/src="new/' gallery.html > copied.html
code=0
"$PROGRAM" $lists copied.html > out 2> err || code=$?
[ $code = 1 ]
[ "$(grep -c 'srcset and sizes are removed' err)" = $pictures ]
sed 's/src="img/src="new/; s/ srcset=.* loading=/ loading=/' gallery.html | cmp - copied.html

# One warning names every file of a very long srcset.
awk 'BEGIN {
  printf "<main><img src=img/p0-3600.jpg srcset=\""
  for (i = 0; i < 100000; i++) printf "old%d.jpg %dw, ", i, i
  print "\">"
}' > long.html

"$PROGRAM" $lists long.html > out 2> err
[ "$(grep -o 'old[0-9]*\.jpg' err | wc -l)" -eq 100000 ]

# Deep nesting, stray end tags and a tag with very many attributes mustn't take quadratic time.
awk 'BEGIN {
  for (i = 0; i < 200000; i++) printf "<main><span><li></b>"
  printf "<img src=img/p0-3600.jpg"
  for (i = 0; i < 100000; i++) printf " a%d=1", i
  print ">"
}' > tangled.html

"$PROGRAM" $lists tangled.html > out
grep -qx 'tangled.html: updated 1 of 1 image tag' out

# A script changes every picture, so each loses its ladder.
sed 's/<img /<img data-src /' gallery.html > scripted.html
"$PROGRAM" $lists scripted.html > out 2> err
[ "$(grep -c 'the tag has data-src' err)" = $pictures ]
sed 's/<img /<img data-src /; s/ srcset=.* loading=/ loading=/' gallery.html | cmp - scripted.html

# Each thumbnail is in a summary, in a table with no end tags, after some PHP and before a lightbox.
printf 'container,width,shows\nmain,1200,\n.lightbox,1400,0\n' > mixed.csv
awk -v n=$pictures 'BEGIN {
  print "<main><table><caption>Prints"
  for (i = 0; i < n; i++) {
    printf "<tbody><tr><td><p><?php if ($n > 0) echo \"<img src=img/p%d-450.jpg>\"; ?>\n", i
    printf "<details><summary><img src=img/p%d-450.jpg></summary></details>\n", i
    printf "<div class=lightbox><img src=img/p%d-3600.jpg></div>\n", i
  }
}' > mixed.html

grep php mixed.html > code
"$PROGRAM" --files files.csv --containers mixed.csv mixed.html > out 2> err
grep -qx 'mixed.html: updated 40,000 of 40,000 image tags' out
grep php mixed.html | cmp - code

# The caption and each line of code are 24 pixels tall, and each thumbnail is 300.
[ "$(grep -c 'loading="eager"' mixed.html)" = 3 ]

# One long stretch of code mustn't be searched again for each of its tags.
awk 'BEGIN {
  printf "<?php if ($n > 0) echo \""
  for (i = 0; i < 500000; i++) printf "<img src=img/p0-3600.jpg>"
  print "\"; ?><main><img src=img/p0-3600.jpg>"
}' > code.html

"$PROGRAM" $lists code.html > out
grep -qx 'code.html: updated 1 of 1 image tag' out
