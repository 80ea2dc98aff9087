#!/bin/sh
# A program that adds the package is told of no panic or unproved guard, and passes `stet prove`.
# With nothing cached it takes over a minute, so the gate leaves it out. Run it from the top folder.
set -eu

package=$PWD
program=$(mktemp -d)
trap 'rm -rf "$program"' EXIT
cd "$program"

stet new . tool empty >/dev/null
notice=$(stet add "$package" local/hausdorff 2>&1)
if echo "$notice" | grep -E 'panic|guard'; then exit 1; fi

cat > src/main.stet <<'END'
import local/hausdorff { Point }

fn main() {
  outline = hausdorff.polyline([Point { x: 0, y: 0 }, Point { x: 5, y: 2 }])
  Console.print("{hausdorff.measure(outline, outline).worst.bounds.upper}")
  Console.print("{hausdorff.check(outline, outline + outline, 0.0).verdict}")
  Console.print("{hausdorff.survey(outline, outline, 0.0, 0.0).departures.size}")
}
END

stet prove
test "$(stet run src/main.stet)" = "0
passed
0"
