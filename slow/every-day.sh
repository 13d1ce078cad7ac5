#!/bin/sh
# Draws each of the page's 9,999 days, and flies from take-off to each of its villages. It takes
# five minutes, so run it by hand, from the project's top, after a change to the weather or the flying.
set -e
report=$(stet eval site/src/rules/day.stet --for 30m 'villages_missed(each(1..=9999))')
echo "$report"
echo "$report" | grep -qF '=> [] (all 9999 cases)'

# The same again, by the ways that the page offers after a call to Old Benedek.
report=$(stet eval site/src/rules/flight.stet --for 30m 'ways_missed(each(1..=9999))')
echo "$report"
echo "$report" | grep -qF '=> [] (all 9999 cases)'
