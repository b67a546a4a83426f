#!/bin/sh
# Checks README.md's example in a project of its own, where it has to leave no guard unproved, and
# print what README.md says that it does.
set -eu

package=$PWD
project=$(mktemp -d)
trap 'rm -rf "$project"' EXIT
cd "$project"

stet new caller tool empty > /dev/null
cd caller
rm -f src/main.tests
stet add "$package" graphs/spgemm > /dev/null
sed -n '/^```stet$/,/^```$/p' "$package/README.md" | grep -v '^```' > src/main.stet

if ! stet check -v > ../report 2>&1 || grep -q unproved ../report; then
  cat ../report
  exit 1
fi

sed -n '/^```text$/,/^```$/p' "$package/README.md" | grep -v '^```' > ../expected
stet run src/main.stet > ../printed
diff ../expected ../printed
