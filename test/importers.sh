#!/bin/sh
# Checks what a program that imports the package can call, and what the README's example prints.
set -eu

# A `pub` alias exports its type's `pub` methods too, so it's easy to offer a helper by accident.
# The README's promises are only about the calls in its table, and so there must be no others.
offered=$(stet doc pfair.stet --quiet | sed -nE 's/\.new\(/(/; s/^pub fn (\w+\.)?(\w+).*/\2/p' | sort)
documented=$(grep '^| `' README.md | cut -d '|' -f 2 | grep -oE '\w+\(' | tr -d '(' | sort)
if [ "$offered" != "$documented" ]; then
  echo "importers can call:" $offered
  echo "the README lists:" $documented
  exit 1
fi

mkdir -p tmp
trap 'rm -f tmp/misuse.stet tmp/example.stet' EXIT
cat > tmp/misuse.stet <<'STET'
import pfair { Rate, Scheduler }

fn main() {
  var scheduler = Scheduler(1)
  id = scheduler.add(Rate(1, 1_000_000_000_000_000_000))
  var task = scheduler.task(id) else return
  for _ in 0..2 { task.record_run() }
  Console.print("{task.runs}")
}
STET

if ! stet check tmp/misuse.stet 2>&1 | grep -q 'not-public: .task.record_run'; then
  echo "an importer can record a run that the scheduler didn't give"
  exit 1
fi

readme_block() { sed -n "/^\`\`\`$1/,/^\`\`\`\$/p" README.md | sed '1d; $d'; }
readme_block stet | sed 's|you/pfair|pfair|' > tmp/example.stet
printed=$(stet run tmp/example.stet)
if [ "$printed" != "$(readme_block text)" ]; then
  echo "the README's example prints:"
  echo "$printed"
  exit 1
fi
