#!/bin/sh
# Runs the built program, $PROGRAM, in an empty folder.
set -eu
example=$(dirname "$0")/../example

echo '{"people": [{"id": "a", "name": "Ana", "father": "b"}, {"id": "b", "name": "Beto"}]}' > register.json
"$PROGRAM" --rules "$example/rules.json" --register register.json kinship a b > out
grep -qF 'degree 1 of the direct line: forbidden' out

code=0
"$PROGRAM" --rules missing --register register.json kinship a b 2> err || code=$?
test "$code" = 2
grep -qF 'no such file or folder' err
