#!/bin/sh
# Tries the built program, $PROGRAM, on a real disk with an ordinary user's rights. Root keeps its
# id, but runs the program without any capabilities, so that modes and owners bind it too.
set -eu

unprivileged=
if [ "$(id -u)" = 0 ]; then unprivileged='setpriv --bounding-set=-all --inh-caps=-all'; fi

mkdir -m 555 closed
if ! $unprivileged true || $unprivileged touch closed/file 2> /dev/null; then
  echo "permissions can't be made to bind a program here" > "$SKIP_FILE"
  exit 0
fi

# Runs the program, and checks its exit code and that it prints this line.
expect() {
  expected_code=$1
  line=$2
  shift 2
  code=0
  $unprivileged "$PROGRAM" "$@" > out 2>&1 || code=$?
  if [ "$code" != "$expected_code" ] || ! grep -qxF -- "$line" out; then
    echo "$PWD: $*: expected exit code $expected_code and '$line', but got $code: $(cat out)"
    exit 1
  fi
}

# Enters a new folder with this name, which has a library and a plan that needs every stage.
top=$PWD
begin() {
  mkdir "$top/$1"
  cd "$top/$1"
  mkdir -p docs/radio docs/core docs/install docs/old
  echo '# Setup' > docs/radio/setup.md
  echo '[setup](../radio/setup.md#setup)' > docs/core/index.md
  echo 'This topic has moved to [A](../core/index.md). <!-- forwarding stub -->' > docs/old/index.md
  echo 'move radio/setup.md -> install/radio.md' > plan
  cp -r docs before
}

expect_moved_by() {
  expect 0 '1 topic moved, 0 sections split off, 0 stubs kept' "$@"
  expect 0 '2 topics, 1 reference, 0 stubs, 0 problems' check docs
  [ "$(cat docs/core/index.md)" = '[setup](../install/radio.md#setup)' ]
  [ ! -e docs/.topicmove ]
}

# Whichever stage is denied a manual, the topic is named, the references work, and the move resumes.
for failure in 'create install/radio.md' 'replace radio/setup.md' 'replace core/index.md' \
    'remove old/index.md'; do
  manual=$(dirname "${failure#* }")
  begin "denied-$manual"
  chmod 555 "docs/$manual"
  expect 3 "topicmove: can't $failure: access is denied" apply docs plan
  "$PROGRAM" check docs > out
  chmod 755 "docs/$manual"
  expect_moved_by resume docs
done

# What can't be read may refer to the topic that's moving, so nothing is done.
for path in core core/index.md published.txt; do
  begin "unreadable-$(basename $path)"
  touch docs/published.txt before/published.txt
  chmod 000 "docs/$path"
  expect 1 "topicmove: docs/$path: access is denied" apply docs plan
  chmod 755 "docs/$path"
  diff -r before docs
done

begin read-only-topics
chmod 440 docs/radio/setup.md
chmod 444 docs/core/index.md
expect_moved_by apply docs plan
[ "$(stat -c %a docs/install/radio.md docs/core/index.md | tr '\n' ' ')" = '440 444 ' ]

begin read-only-library
chmod -R a-w docs
expect 0 'rewrite core/index.md' preview docs plan
expect 0 '3 topics, 1 reference, 1 stub, 0 problems' check docs
expect 1 'topicmove: docs/.topicmove: access is denied' apply docs plan
chmod -R u+w docs
diff -r before docs

# A writer still has a topic open, and what they write later isn't lost.
begin open-topic
exec 3>> docs/core/index.md
expect 3 'topicmove: core/index.md was edited during the move, or is open for writing' apply docs plan
echo 'A note.' >&3
exec 3>&-
expect 0 '1 topic moved, 0 sections split off, 0 stubs kept' resume docs
printf '[setup](../install/radio.md#setup)\nA note.\n' | cmp - docs/core/index.md

# A file that moves needn't be readable, and what's written to it later follows it.
for published in '' radio/; do
  begin "open-file-${published%/}"
  echo "$published" > docs/published.txt
  echo rack > docs/radio/rack.png
  chmod 000 docs/radio/rack.png
  echo 'move radio/ -> ran/' > plan
  exec 3> docs/radio/log.txt
  if [ -n "$published" ]; then
    cause="docs/radio/log.txt (a program has it open for writing): it's busy"
    expect 3 "topicmove: can't replace radio/log.txt: $cause" apply docs plan
  else
    expect 0 '2 other files moved, 0 symbolic links left' apply docs plan
  fi
  echo 'A note.' >&3
  exec 3>&-
  if [ -n "$published" ]; then expect 0 '2 other files moved, 2 symbolic links left' resume docs; fi
  [ "$(cat docs/ran/log.txt) $(stat -c %a docs/ran/rack.png)" = 'A note. 0' ]
done

# The rest needs files that belong to a colleague, which only root can set up.
if [ -z "$unprivileged" ]; then exit 0; fi
colleague=12345

# A folder that can't be entered doesn't stop a move below it, or hide a list above or below it.
mkdir -p "$top/outer/shut"
chown $colleague "$top/outer/shut"
chmod 700 "$top/outer/shut"
begin outer/shut/inner
for list in "$(realpath ../..)/published.txt" "$(pwd -P)/published.txt"; do
  touch "$list"
  chown $colleague "$list"
  expect 1 "topicmove: $list is above docs. Give the folder that holds it as the library" apply docs plan
  rm "$list"
done
expect_moved_by apply docs plan

begin shared-topics
chown $colleague docs/radio/setup.md docs/core/index.md
chmod 660 docs/radio/setup.md docs/core/index.md
expect_moved_by apply docs plan
[ "$(stat -c %a:%u docs/install/radio.md docs/core/index.md | tr '\n' ' ')" = '660:0 660:0 ' ]

begin other-group
chown $colleague:$colleague docs/core/index.md
chmod 664 docs/core/index.md
expect_moved_by apply docs plan
[ "$(stat -c %a docs/core/index.md)" = 644 ]

# A colleague's private files that aren't topics, such as their editor's, don't stop a move.
for path in .drafts radio/.setup.md.swp radio/rack.png; do
  begin "private-$(basename $path)"
  if [ $path = .drafts ]; then mkdir docs/$path; else touch docs/$path; fi
  chown $colleague docs/$path
  chmod go= docs/$path
  expect_moved_by apply docs plan
done

# A colleague's killed move is resumed, and their drafts in a shared private folder are cleared away.
(
  umask 002
  begin colleagues-move
  chmod 2770 docs/core
  exec 3>> docs/core/index.md
  expect 3 'topicmove: core/index.md was edited during the move, or is open for writing' apply docs plan
  exec 3>&-
  [ "$(grep -rl 'setup]' docs)" = docs/core/index.md ]
  touch docs/core/.topicmove-draft-$colleague-0
  chown -R $colleague docs
  expect 0 '4 topics, 1 reference, 3 stubs, 0 problems' check docs
  expect_moved_by resume docs
  [ "$(ls -A docs/core)" = index.md ]
)

begin sticky-manual
chown -R $colleague docs/core
chmod 1777 docs/core
expect 3 "topicmove: can't replace core/index.md: access is denied" apply docs plan
chmod -t docs/core
expect_moved_by resume docs

# Linux usually won't link a colleague's read-only file, so it's copied.
begin colleagues-file
echo rack > docs/radio/rack.png
chown $colleague docs/radio/rack.png
chmod 750 docs/radio/rack.png
echo 'move radio/ -> ran/' > plan
expect 0 '1 other file moved, 0 symbolic links left' apply docs plan
[ "$(cat docs/ran/rack.png) $(stat -c %a docs/ran/rack.png)" = 'rack 750' ]
[ ! -e docs/radio ]
