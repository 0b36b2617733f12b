#!/bin/sh
# Adds the library to another project, and uses it there.
set -eu

project=$(cd "$(dirname "$0")/.." && pwd)
stet new user tool empty
cd user
stet add "$project" lab/rebill

sed 's#^import /rebill#import lab/rebill#' "$project/example/demo.stet" > src/main.stet
test "$(stet run src/main.stet)" = "credit 120.00, thanks to tests"

# The project itself no longer uses this name, but a caller's claims may.
cat >> src/main.stet <<'END'

pub fn to_press(case: Case, period: Period) -> List<Text> {
  claim case.is_won_by(result, period)

  case.also_to_press([], [period])
}
END
stet check

# A caller can do all that the command does.
for file in "$project"/src/*.stet; do
  sed 's#^import /rebill#import lab/rebill#' "$file" > "src/$(basename "$file")"
done
stet needs --fix
stet check
