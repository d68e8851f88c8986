#!/bin/sh
# These loads have limits on their time, so they need the build that a user would ship.
set -e
stet build bench/large_tables.stet -o tmp/large_tables
tmp/large_tables
