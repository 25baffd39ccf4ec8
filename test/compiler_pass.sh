#!/bin/sh
# Runs the compiler's pass at its full size. The answers are those from before the package was tuned.
set -e
stet build bench/compiler_pass.stet -o tmp/compiler_pass
timeout 180 tmp/compiler_pass > tmp/compiler_pass.txt
diff - tmp/compiler_pass.txt <<END
small: cost 103295 -> 66179, 383 saturated, digest 7cf34947
medium: cost 5167 -> 3274, 19 saturated, digest 9427ea47
large: cost 2163 -> 1384, 0 saturated, digest a2f337f5
tiny: cost 267514 -> 206441, 44109 saturated, digest 1ece4d93
END
