#!/bin/sh
# Runs the benchmark, which checks its own answers. It takes 10 to 15 s, and about 9 s of that is
# `products`, which is quadratic. So is `constants`, on a smaller input. The other cases are far
# larger, and could take hours if they became quadratic too.
set -e
stet build bench/main.stet -o tmp/bench
timeout 180 tmp/bench
