#!/bin/sh
# Tries the built program, $PROGRAM, in an empty folder.
set -eu

cat > script <<'END'
service net
service compute
existing network spare on net
workflow network on net
  create network lan on net
  wait 5000
  fail
workflow app on compute
  create server web on compute using lan
END

"$PROGRAM" script > out
grep -qF 'app      rescued  web uses spare in place of lan, which network withdrew' out
grep -qxF 'Every rule held.' out

# The same seed gives the same run, and the script can come through a pipe.
cat script | "$PROGRAM" - | cmp - out

code=0
"$PROGRAM" missing 2> err || code=$?
test "$code" = 2
grep -qF 'no such file or folder' err
