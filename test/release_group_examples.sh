#!/bin/sh
# Someone who imports the package can release the examples that have groups.
set -eu

tests/importers/readme_example.sh 2 | tests/importers/release.sh '101 has 54 visible pixels
500 has 18 of 102'

# demo/main.tests checks what it prints here.
printed=$(stet run demo/main.stet)
tests/importers/release.sh "$printed" < demo/main.stet
