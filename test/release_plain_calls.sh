#!/bin/sh
# Someone who imports the package can rely on the claims of the calls that need no groups.
importers/release.sh '1 has 6 pixels
1 at 3,2
1 has 4 inside, whole: false
6 spans, 14 pixels painted' < importers/plain_calls.stet
