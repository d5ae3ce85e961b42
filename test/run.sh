#!/bin/sh
# Tests the output and exit codes of the built program, $PROGRAM. It runs in an empty folder.
set -eu

# Runs a command, saves what it prints in the files out and err, and checks its exit code.
expect_exit() {
  expected_code=$1
  shift
  code=0
  "$@" > out 2> err || code=$?
  if [ "$code" != "$expected_code" ]; then
    echo "$*: expected exit code $expected_code, but got $code: $(cat err)"
    exit 1
  fi
}

expect_text() {
  grep -qF -- "$2" "$1" || { echo "expected '$2' in $1, but got: $(cat "$1")"; exit 1; }
}

mkdir -p www/trips
printf 'path,width,height,bytes\nimg/a.jpg,1600,1000,400\nimg/a-800.jpg,800,500,100\n' > files.csv
printf 'container,width\nmain,800\n' > containers.csv
lists='--files files.csv --containers containers.csv --site www'

# The page is in Latin-1, with CR LF, and has permissions of its own.
printf '<main>\r\n<img src=../img/a.jpg alt="caf\351">\r\n' > www/trips/oslo.html
chmod 640 www/trips/oslo.html
printf '<main>\r\n<img src=../img/a.jpg alt="caf\351" %s %s %s>\r\n' \
  'width="1600" height="1000"' \
  'srcset="../img/a-800.jpg 800w, ../img/a.jpg 1600w"' \
  'sizes="(max-width: 800px) 100vw, 800px" loading="eager"' > expected

expect_exit 0 "$PROGRAM" $lists www/trips/oslo.html
cmp expected www/trips/oslo.html
[ "$(ls -A www/trips)" = oslo.html ]
ls -l www/trips/oslo.html > listing
expect_text listing -rw-r-----

# A page that needs no change is the same file afterwards.
ln www/trips/oslo.html hard_link
expect_exit 0 "$PROGRAM" $lists www/trips/oslo.html
[ www/trips/oslo.html -ef hard_link ]

# A link stays a link, and the page that it leads to is updated.
printf '<main>\r\n<img src=../img/a.jpg alt="caf\351">\r\n' > original
cp original www/trips/bergen.html
ln -s trips/bergen.html www/latest.html
expect_exit 0 "$PROGRAM" $lists www/latest.html
[ -L www/latest.html ]
cmp expected www/trips/bergen.html

cp original outside.html
ln -s ../outside.html www/outside.html
expect_exit 2 "$PROGRAM" $lists www/outside.html
expect_text err "it isn't inside the site's folder"
[ -L www/outside.html ]
cmp original outside.html

ln -s missing.html www/broken.html
expect_exit 2 "$PROGRAM" $lists www/broken.html
expect_text err 'no such file or folder'
[ ! -e www/missing.html ]

expect_exit 2 "$PROGRAM" $lists www/missing.html
expect_text err 'no such file or folder'

expect_exit 0 "$PROGRAM" --help
expect_text out usage
