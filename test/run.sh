#!/bin/sh
# Runs the built program, $PROGRAM, on real files. It starts in an empty folder.
set -eu

printf 'name,status,accepted_name\nA,accepted,\nA1,merged,A\nW,withdrawn,\n' > list.csv
mkdir store
printf '((A1:1,A:2):3,(B:0.1,W:5):0.2);\r\n' > store/tree.nwk
chmod 640 store/tree.nwk
ln -s store/tree.nwk link.nwk
ln store/tree.nwk hard.nwk

# The file behind a link is edited, and keeps its permissions and its line endings.
"$PROGRAM" list.csv link.nwk > out
printf '(A:5,B:0.3);\r\n' | cmp - store/tree.nwk
test -L link.nwk
ls -l store/tree.nwk | grep -q '^-rw-r-----'
test "$(ls -A store)" = tree.nwk

# Another hard link to it keeps the old text.
printf '((A1:1,A:2):3,(B:0.1,W:5):0.2);\r\n' | cmp - hard.nwk

# A file with nothing to change isn't written again.
before=$(ls -i store/tree.nwk)
"$PROGRAM" list.csv store/tree.nwk > out
test "$(ls -i store/tree.nwk)" = "$before"

# A file counts once however it's named, but a hard link or a pipe is a file of its own.
ln store/tree.nwk again.nwk
echo 'A1;' | "$PROGRAM" -n list.csv link.nwk "$PWD/store/tree.nwk" again.nwk /dev/stdin > out
test "$(tail -n 1 out)" = '1 of 3 files would be changed'

"$PROGRAM" --help | grep -q usage
