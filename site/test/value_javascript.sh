#!/bin/sh
# Runs the tests of values as JavaScript, for the reason in javascript.sh.
set -e
cd "$(dirname "$0")/../src"
stet test --js value.tests
