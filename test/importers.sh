#!/bin/sh
# Checks what a program that imports the package can call.
set -eu

mkdir -p tmp
trap 'rm -f tmp/misuse.stet' EXIT
cat > tmp/misuse.stet <<'STET'
import pfair { Rate, Scheduler }

fn main() {
  var scheduler = Scheduler(1)
  id = scheduler.add(Rate(1, 1_000_000_000_000_000_000))
  var task = scheduler.task(id) else return
  for _ in 0..2 { task.record_run() }
  Console.print("{task.runs}")
}
STET

if ! stet check tmp/misuse.stet 2>&1 | grep -q 'not-public: .task.record_run'; then
  echo "an importer can record a run that the scheduler didn't give"
  exit 1
fi
