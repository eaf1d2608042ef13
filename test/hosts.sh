#!/bin/sh
# Builds the library for Go, and runs Go's tests. It runs in the package's folder.
set -e

stet build --lib c tiebreak.stet -o hosts/go/lib
cd hosts/go
go vet ./...

# This has Go check every pointer that's handed to the library.
GOEXPERIMENT=cgocheck2 go test -count=1 ./...
