#!/bin/sh
# Adds the package to a new project, and proves it there. An importer gets neither proofs/found/ nor
# this machine's cache, and has `salvage` proved for any closure, so this can fail where
# `stet prove` passes. Run it from the package's folder.
set -eu
package=$PWD
work=$(mktemp -d)
trap 'rm -rf "$work"' EXIT
export STET_CACHE="$work/cache"
stet new "$work/host" tool empty
cd "$work/host"
stet add "$package" you/typeahead
stet prove deps
