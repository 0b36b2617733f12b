#!/bin/sh
# Adds the library to another project, and runs the demo there.
set -eu

project=$(cd "$(dirname "$0")/.." && pwd)
stet new user tool empty
cd user
stet add "$project" lab/rebill

sed 's#^import /rebill#import lab/rebill#' "$project/example/demo.stet" > src/main.stet
test "$(stet run src/main.stet)" = "credit 120.00, thanks to tests"
