#!/bin/sh
# Runs the README's examples in a project of their own. That project mustn't be left with any of the
# package's proofs to do, as it would be by a `proved require` on a `pub` function.
set -eu
package=$PWD
work=$(mktemp -d)
trap 'rm -rf "$work"' EXIT

cd "$work"
stet new user tool empty >/dev/null
cd user
stet add "$package" shapes/untangle >/dev/null

expect_no_warning() {
  stet check >../checked 2>&1 || { cat ../checked; exit 1; }
  if grep -i 'warning' ../checked; then exit 1; fi
}

# Runs the README's nth example, and expects it to print the given lines.
run_example() {
  awk -v wanted="$1" '/^```/ { inside = /stet/ && ++seen == wanted; next } inside' \
    "$package/README.md" >src/main.stet
  stet run src/main.stet >../printed
  printf "$2" | diff - ../printed
  expect_no_warning

  stet prove >../proved 2>&1 || { cat ../proved; exit 1; }
  if grep '^Proved' ../proved; then exit 1; fi
}

run_example 1 '[0, 1, 2, 3] after 1 swap\n16000 long, down from 19314\n0 goes to 1\n1 goes to 0\n'
run_example 2 '[0, 3, 2, 1]\n[2, 1, 0]\n'

# A program without pins may name every refusal that there was before them, and has to build.
cat >src/main.stet <<'END'
import shapes/untangle { closed_tour }

fn main() {
  _ = closed_tour([]) catch e {
    match e {
      :collinear_tour => Console.print("collinear")
      :repeated_point(_) | :unequal_groups(_, _) | :invalid_start => Console.print("other")
    }
  }
}
END
stet run src/main.stet >../printed
echo collinear | diff - ../printed

# No call may leave its caller with a warning, so this program has to make every one.
cat >src/main.stet <<'END'
import shapes/untangle { PathPins, Point }

fn main() {
  first = List.filled_by(3 + Env.args().size, i => Point { x: i, y: i * i })
  second = first.map(point => Point { x: point.x, y: -1 })
  var routes = List<untangle.Route>(), pairings = List<untangle.Pairing>()
  routes.push(untangle.closed_tour(first))
  routes.push(untangle.open_path(first))
  if untangle.pinned_tour(first, []) is :untangled(route) { routes.push(route) }
  if untangle.pinned_path(first, PathPins {}) is :untangled(route) { routes.push(route) }
  if untangle.pair_up(first, second) is :untangled(pairing) { pairings.push(pairing) }
  if untangle.pinned_pairing(first, second, []) is :untangled(pairing) { pairings.push(pairing) }
  for route in routes { Console.print("{untangle.route_lengths(first, route).answer}") }
  for pairing in pairings {
    Console.print("{untangle.pairing_lengths(first, second, pairing).answer}")
  }
}
END
for call in $(sed -n 's/^pub fn \([a-z_]*\).*/\1/p' "$package/untangle.stet"); do
  grep -q "untangle\.$call(" src/main.stet || { echo "nothing calls $call"; exit 1; }
done
expect_no_warning
