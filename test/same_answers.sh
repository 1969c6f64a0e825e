#!/bin/sh
set -e

# These are the answers of the plain 32-bit coder, from before the package had any other.
expected="session 029dba71
generated b51d44bd"

stet build tests/programs/fingerprint.stet -o tmp/fingerprint
test "$(tmp/fingerprint 500)" = "$expected"
test "$(STET_CORES=1 tmp/fingerprint 500)" = "$expected"
