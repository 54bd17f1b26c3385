#!/bin/sh
# Builds the library, and runs the Go package's tests against it.
set -e

stet build --lib c firmsim.stet -o go/lib
cd go
go vet ./...

# These share no run between goroutines, and the race detector makes them several times as slow.
long='UnknownIdentifiersInRunsSideBySide|AnyCallGetsItsAnswer|ShopsDoNotSwamp'
go test -count=1 -race -skip "$long" ./...
go test -count=1 -run "$long" ./...

# The harness's seed repeats its table, and another seed doesn't.
table() { go run ./cmd/compare -firms 2000 -years 1 -seed "$1"; }
first=$(table 1)
again=$(table 1)
other=$(table 2)
[ "$first" = "$again" ]
[ "$first" != "$other" ]

# In a recession, fewer workplaces open, and the backlog makes both methods miss most of those.
go run ./cmd/compare -firms 2000 -years 2 -recession |
  awk 'NR == 2 { before = $3 } NR == 3 { ok = $3 < 0.7 * before && $4 < $3 / 2 && $6 < $3 / 2 }
    END { exit !ok }'

# A country's worth of firms. The linked count should err less than the naive one, and both upward.
go run ./cmd/compare -firms 1000000 -years 1 |
  awk 'NR == 2 { print; ok = $2 > 1000000 && $3 < $6 && $6 < $4 } END { exit !ok }'
