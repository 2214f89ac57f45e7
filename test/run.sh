#!/bin/sh
# Tries the built program, $PROGRAM, on a real disk. It runs in an empty folder.
set -eu

mkdir -p docs/radio docs/core
printf '# Setup\n\n## Power\n' > docs/radio/setup.md
printf '[power](../radio/setup.md#power)\n' > docs/core/index.md

[ "$("$PROGRAM" check docs)" = '2 topics, 1 reference, 0 stubs, 0 problems' ]
