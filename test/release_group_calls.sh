#!/bin/sh
# Someone who imports the package can rely on the claims of the calls that are about groups.
tests/importers/release.sh '1 is in a group of kind 7
50 at 3,2
50 has 4 of 6' < tests/importers/group_calls.stet
