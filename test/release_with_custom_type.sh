#!/bin/sh
# The program of release_with_claims.sh can also be released with a custom type that could panic.
# This is a script of its own because each of those releases takes most of a minute.
set -eu

sh test/release_with_claims.sh 'CustomType { name: "word", accepts: is_tag }' ''
