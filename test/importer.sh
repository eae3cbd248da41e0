#!/bin/sh
# Adds the package to a new project, as a user would. An importer checks the package again, and has
# refused code that `stet prove` passed here.
set -eu
package=$PWD
project=$(mktemp -d)
trap 'rm -rf "$project"' EXIT
cd "$project"
stet new . tool empty >/dev/null

stet add "$package" local/neldermead >added.txt 2>&1 || { cat added.txt; exit 1; }

# The one loop is in `Search.run`. The program below proves that it ends.
expected='`local/neldermead` has 1 loop that may not terminate. Its claims may rule those out.'
if [ "$(grep -E 'panic|terminate' added.txt)" != "$expected" ]; then
  cat added.txt
  echo "README.md doesn't match what stet add says about panics and loops"
  exit 1
fi

# A caller can prove that its search ends without a panic, even with a function that fails.
cat >src/main.stet <<'END'
import local/neldermead { Parameter, Search, minimise }

data Jammed {}

fn score_of(point: [F64]) -> F64 { point.sum(value => (value - 3.0).powi(2)) }

fn main() {
  claim never panics
  claim terminates

  parameters = [Parameter { start: 0.0, step: 1.0, low: 0.0, high: 2.0 }]
  var search = Search(parameters)
  if search.ask() is some(point) { search.tell(score_of(point)) }
  _ = search.run(point => if score_of(point) < 2.0 { fail Jammed {} } else { score_of(point) }) catch _ {}
  if search.run(score_of) != minimise(parameters, score_of) { fail Jammed {} }
}
END
stet prove
stet run src/main.stet

# The package's promise puts no demands on a caller's own function, which may still panic.
cat >src/main.stet <<'END'
import local/neldermead { Parameter, minimise }

fn main() {
  _ = minimise([Parameter { start: 0.0, step: 1.0 }], point => {
    if point[0] > 1e9 { panic("the trial ran away") }
    (point[0] - 3.0).abs()
  })
}
END
stet prove
stet run src/main.stet
