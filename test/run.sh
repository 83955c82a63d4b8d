#!/bin/sh
set -e

mkdir -p old/a old/b new
printf 12345 > old/a/ref
ln old/a/ref old/b/ref
"$PROGRAM" plan old new | grep -x 'Ready: 2 projects, adding 5 bytes'
