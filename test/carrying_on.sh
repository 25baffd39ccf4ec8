#!/bin/sh
# Calls `saturate` many times on a kept graph. The program checks its own answers and times.
set -e
stet build bench/carrying_on.stet -o tmp/carrying_on
timeout 120 tmp/carrying_on
