#!/bin/sh
# Runs the benchmark, which checks its own answers. It takes a few seconds, and would take hours if
# one of its cases became quadratic.
set -e
stet build bench/main.stet -o tmp/bench
timeout 180 tmp/bench
