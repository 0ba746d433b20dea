#!/bin/sh
# Adds the package to a new project, as a user would, and releases a program there. An importer
# proves some of the package's claims again, so one that's proved here can still fail.
#
# The program is the README's first example, and then the other calls, with claims that rest on
# ours. The README's leak hunt is released after it, and then its arena is run, as it is and as a
# user might adapt it. Each example has to print just what the README shows.
set -eu
package=$PWD
project=$(mktemp -d)
trap 'rm -rf "$project"' EXIT

# Prints the README's nth block in a language.
block() {
  awk -v start="\`\`\`$1" -v nth="$2" '$0 == start { on = ++seen == nth; next } /^```/ { on = 0 } on' \
    "$package/README.md"
}

example() { block stet "$1"; }

# Compares its input with what the README shows for the nth example.
is_as_shown() {
  block text "$1" > shown.txt
  test -s shown.txt
  diff shown.txt -
}

cd "$project"
stet new . tool empty
stet add "$package" local/bytesample
example 1 > src/main.stet
cat >> src/main.stet <<'END'

pub fn allocate(edit sampler: Sampler, size: Size) -> bytesample.Ticket {
  claim if result.was_chosen() { sampler.weight(result) is some(weight) and weight >= size }
  claim sampler.stored() <= sampler.max_events() and sampler.rate() >= (old sampler).rate()

  sampler.record_by(size, () => "site {Random.below(5)}")
}

pub fn free(edit sampler: Sampler, ticket: bytesample.Ticket) {
  claim sampler.live() == (old sampler).live() - ((old sampler).weight(ticket) else 0)

  sampler.release(ticket)
}

pub fn free_all(edit sampler: Sampler, label: Str) -> bytesample.Volume {
  claim sampler.live() == (old sampler).live() - if succeeds { result } else { 0 }

  sampler.release_label(label)
}

pub fn reported_live(sampler: Sampler) -> bytesample.Volume {
  claim result == sampler.live()

  sampler.snapshot().report().all.live.value
}

pub fn growth(now: bytesample.Snapshot, before: bytesample.Snapshot) -> bytesample.Report {
  claim if succeeds and result.labels.size >= 2 {
    entries = result.labels.entry_list()
    entries[0].value.live.value >= entries[1].value.live.value
  }

  now.growth_since(before)
}

pub fn usage(report: bytesample.Report, label: Str) -> bytesample.Usage {
  claim if report.pooled is none { succeeds }

  report.usage(label)
}
END
stet release
out/main | is_as_shown 1

example 2 > src/main.stet
stet release
out/main | is_as_shown 2

example 3 > src/main.stet
stet run src/main.stet | is_as_shown 3

# Each connection has a new label, so the labels run out of places and releasing one is refused.
example 3 | sed -e 's/Sampler.new(seed, .*/Sampler.new(1, Options { recovery: true })/' \
  -e '/seed = /d' -e 's/for _ in 0..100 {/for n in 0..100_000 {/' -e 's/0..1000 {/0..256 {/' \
  -e 's/record(200, "arena")/record(4096, "connection {n}")/' \
  -e 's/release_label("arena")/release_label("connection {n}")/' > src/main.stet
stet build
tmp/main | grep -q '^arena: 0 live, of 10[45][0-9]\{9\} '

# Whichever seed and labels a user gives it, the arena passes no failure on to end their program.
example 3 | sed -e 's/^fn main() {/&\n  claim succeeds\n/' \
  -e 's/seed = 1 .*: /seed = /' -e 's/("arena")/("{Random.below(100_000)}")/' > src/main.stet
stet prove
