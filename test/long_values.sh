#!/bin/sh
# A .stet script is run as a development build, which copies every winner's captures. These loads
# check that nothing does, so they need the build that a user would ship.
set -e
stet build bench/long_values.stet -o tmp/long_values
tmp/long_values
