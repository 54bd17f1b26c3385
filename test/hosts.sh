#!/bin/sh
# Builds the library, and runs the Go package's tests against it.
set -e

stet build --lib c firmsim.stet -o go/lib
cd go
go vet ./...
go test -count=1 -race ./...
