#!/bin/sh
# Checks in Chromium that nothing runs off the butcher's printed sheet. The gate leaves these tests
# out, so run this after changing that screen or its styles.
cd "$(dirname "$0")/.." || exit
exec stet test --browser --only "on paper" src/final_sheet.tests
