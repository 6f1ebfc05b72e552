#!/bin/sh
# Releases programs that import the package, and checks what they print. A caller's release proves
# the package's claims again, and can refuse what `stet prove` accepts here. It takes some minutes.
set -e

package=$(pwd)
caller=$(mktemp -d)
trap 'rm -rf "$caller"' EXIT

cd "$caller"
stet new . tool
rm src/rules.stet src/main.tests test/run.sh
stet add "$package" carrier/allowances

# Releases the program that's on standard input, which has to print the lines that are given.
prints() {
  cat > src/main.stet
  rm -rf out
  stet release
  out/main > printed
  printf '%s\n' "$@" | diff - printed
  rm printed
}

awk '/^```/ { fences++; next } fences == 1' "$package/README.md" |
  prints "granted 512500" "0 reached 50%"

prints 0 <<'END'
import carrier/allowances { Allowances }

fn main() { Console.print("{Allowances(10, [50]).size()}") }
END
