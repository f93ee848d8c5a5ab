#!/bin/sh
# No input makes the searches break a rule. So this plants two bugs in a copy of the page, and runs
# the page tests in planted/ to see what a planner would be shown then.
set -eu
cd "$(dirname "$0")/../.."
copy=$(mktemp -d)
trap 'rm -rf "$copy"' EXIT
mkdir "$copy/site"
cp package.stet "$copy"
cp -R site/src site/index.html site/style.css "$copy/site"
cp site/test/planted/refusing.txt "$copy/site/src/refusing.tests"
cd "$copy"

plant() {
  file=site/src/rules/$1
  grep -qF "$2" "$file" || { echo "$file no longer has '$2', so plant the bug another way."; exit 1; }
  sed "s/$2/$3/" "$file" > planted && mv planted "$file"
}

# The router overlooks lanes, and the matching offers a long bus the short bays.
plant routing.stet 'pieces.filter_map(' 'pieces.filter(it => it is not :lane(_)).filter_map('
plant reach.stet 'if bay.fits(bus.body) {' 'if bay.fits(:rigid) {'
stet test site/src/refusing.tests
