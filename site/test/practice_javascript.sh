#!/bin/sh
# Runs the tests of Practise's marks and replies, and of the copied steps, as JavaScript, for the
# reason in javascript.sh.
set -e
cd "$(dirname "$0")/../src"
stet test --js attempt.tests replies.tests working.tests
