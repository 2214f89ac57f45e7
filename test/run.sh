#!/bin/sh
# Tries the built program, $PROGRAM, on what only a real disk has. It runs in an empty folder.
set -eu

# Runs the program, saves what it prints in the file out, and checks its exit code and its words.
expect() {
  expected_code=$1
  words=$2
  shift 2
  code=0
  "$PROGRAM" "$@" > out 2>&1 || code=$?
  if [ "$code" != "$expected_code" ] || ! grep -qF -- "$words" out; then
    echo "$*: expected exit code $expected_code and '$words', but got $code: $(cat out)"
    exit 1
  fi
}

mkdir -p docs/radio docs/core outside
printf '# Setup\r\n\r\nCaf\351 [index](../core/index.md)\r\n' > docs/radio/setup.md
printf '[setup](../radio/setup.md#setup)\n' > docs/core/index.md
printf '[setup](%s)\n' ../../docs/radio/setup.md > "$(printf 'docs/core/caf\351.md')"
chmod 640 docs/radio/setup.md
chmod 444 docs/core/index.md
expect 0 '3 topics, 3 references, 0 stubs, 0 problems' check docs

# No symbolic link is followed, and a topic that can be reached through one isn't moved.
ln -s ../outside docs/linked
echo 'move radio/setup.md -> linked/setup.md' > plan
expect 1 "linked isn't a folder" apply docs plan
ln -s radio docs/latest
echo 'move radio/setup.md -> install/5g/set up.md' > plan
expect 1 'through the symbolic link latest' apply docs plan
rm docs/latest

# Another run has the library.
exec 3< docs
flock 3
expect 1 'another run is using the library' apply docs plan
exec 3<&-

expect 0 '1 topic moved' apply docs plan
printf '# Setup\r\n\r\nCaf\351 [index](../../core/index.md)\r\n' | cmp - 'docs/install/5g/set up.md'
[ "$(cat docs/core/index.md)" = '[setup](../install/5g/set%20up.md#setup)' ]
[ "$(stat -c %a 'docs/install/5g/set up.md' docs/core/index.md | tr '\n' ' ')" = '640 444 ' ]
[ "$(ls -A docs docs/radio outside | tr '\n' ' ')" = 'docs: core install linked radio  docs/radio:  outside: ' ]
expect 0 '3 topics, 3 references, 0 stubs, 0 problems' check docs

# A name that's too long only fails once its folder is there.
long=new/$(printf '%0300d' 0).md
echo "move core/index.md -> $long" > plan
expect 3 "can't create $long: " apply docs plan
expect 3 "can't create $long: " resume docs
"$PROGRAM" abandon docs

# A folder's files keep their inodes and odd names, and a pipe stays behind.
odd=$(printf 'caf\351 #1.png')
mkdir -p docs/old/a/b/c
echo rack > "docs/old/a/b/c/$odd"
mkfifo docs/old/pipe
ln -s "$PWD/docs/old/a/b/c/$odd" docs/latest.png
echo '![rack](old/a/b/c/caf%E9%20%231.png) ![](latest.png) ![](linked/a.png)' > docs/rack.md
echo old/a/ > docs/published.txt
inode=$(stat -c %i "docs/old/a/b/c/$odd")
echo 'move old/ -> media/' > plan
expect 0 '1 other file moved, 1 symbolic link left' apply docs plan
[ "$(stat -c %i "docs/media/a/b/c/$odd")" = "$inode" ]
[ "$(readlink "docs/old/a/b/c/$odd")" = "../../../../media/a/b/c/$odd" ]
[ "$(readlink docs/latest.png)" = "media/a/b/c/$odd" ]
[ -p docs/old/pipe ]
expect 0 '4 topics, 5 references, 0 stubs, 0 problems' check docs

expect 0 usage --help
