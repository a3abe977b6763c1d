#!/bin/sh
# Builds the library and runs the Go tests against it. It starts in the package's folder.
set -e

stet build namecase.stet --lib c -o go/lib
cd go
go vet ./...
go test -count=1 ./...
