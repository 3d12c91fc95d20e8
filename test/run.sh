#!/bin/sh
# Runs the built program, $PROGRAM, in an empty folder.
set -e

"$PROGRAM" pictures > pictures.svg
grep -q '>scissors</text>' pictures.svg
