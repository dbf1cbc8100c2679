#!/bin/sh
# However five million keys or rules were chosen, one core has to make or refuse them in seconds.
# The benchmark draws attacks on either layout or both, and fails if a call isn't done in time.
set -eu

. test/hostile.inc

outcomes 1 drawn 9 > /dev/null
