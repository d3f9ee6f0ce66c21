#!/bin/sh
# Proofs and plain tests are about the native build, and the page's JavaScript has been seen to
# differ from it. So this runs the tests of the parser, its words, the values, Practise and the
# copied steps again, as JavaScript. The files that it leaves out generate inputs for a minute
# there, and `stet test --js` runs those too.
set -e
cd "$(dirname "$0")/../src"
stet test --js short.tests tokens.tests priorities.tests frames.tests reasons.tests lesson.tests \
  link.tests value.tests attempt.tests replies.tests working.tests
