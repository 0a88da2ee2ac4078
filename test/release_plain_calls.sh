#!/bin/sh
# Someone who imports the package can rely on the claims of the calls that need no groups.
tests/importers/release.sh '1 has 6 pixels
1 at 3,2
1 has 4 inside, whole: false
6 spans, 14 pixels painted' < tests/importers/plain_calls.stet
