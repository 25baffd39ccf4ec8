#!/bin/sh
# Runs rules that add only a few nodes in each round. The program checks its own answers.
set -e
stet build bench/long_runs.stet -o tmp/long_runs
timeout 120 tmp/long_runs
