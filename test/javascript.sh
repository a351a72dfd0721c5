#!/bin/sh
# Runs the tests as JavaScript, which a diagram editor in a browser may be built as. That build can
# refuse a caller's borrows where a native one accepts them.
set -eu

# The long runs in edits.tests, copies.tests and history_model.tests are too slow here.
# stacked_views.tests makes the same random edits.
stet test --js stablegraph.tests tests/clearing.tests tests/compacting.tests tests/history.tests \
  tests/links.tests tests/rewiring.tests tests/stacked_views.tests tests/values.tests tests/views.tests
