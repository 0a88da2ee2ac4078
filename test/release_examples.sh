#!/bin/sh
# Someone who imports the package can release the examples that have no groups.
set -eu

tests/importers/release.sh '6' < tests/importers/one_rectangle.stet
tests/importers/release.sh '1 at 3,2' < tests/importers/one_claim.stet

tests/importers/readme_example.sh 1 | tests/importers/release.sh '8101 has 1140 visible pixels
[8102]'

tests/importers/readme_example.sh 3 | tests/importers/release.sh '8102 at 52,20
8101 at 47,20'
