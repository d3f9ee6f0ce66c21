#!/bin/sh
# Proofs and plain tests are about the native build, and the page's JavaScript has been seen to
# differ from it. So this runs the tests of the parser and its words again, as JavaScript. The files
# that no script runs generate inputs for a minute there, and `stet test --js` runs those too.
set -e
cd "$(dirname "$0")/../src"
stet test --js short.tests tokens.tests priorities.tests frames.tests reasons.tests lesson.tests \
  link.tests
