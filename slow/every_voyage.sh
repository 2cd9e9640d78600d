#!/bin/sh
# Plans all 19,998 voyages, which shows that each has a start that the pilot can solve.
set -eu
cd "$(dirname "$0")/.."
stet run slow/every_voyage.stet --release
