#!/bin/sh
# Runs the tests of Practise's marks and replies as JavaScript, for the reason in javascript.sh.
set -e
cd "$(dirname "$0")/../src"
stet test --js attempt.tests replies.tests
