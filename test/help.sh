#!/bin/sh
# --help needs no terminal, and lists the options. It ends the program without returning from main,
# so main.tests can't try it.
set -ex
"$PROGRAM" --help < /dev/null > help.txt
grep -qxF 'Drive a snow tractor out to stranded hikers, and home again.' help.txt
grep -qF -e '--storm N' help.txt
grep -qF -e '--grade N' help.txt
