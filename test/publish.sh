#!/bin/sh
# Publishes the package to a scratch folder, and reads the report. `stet publish` passes even when
# importers can't be given the claims, as when a type's claim or a `proved require` uses a
# definition in proofs/.
set -eu

work=$(mktemp -d)
trap 'rm -rf "$work"' EXIT

# Publishing writes package.proved beside the source, and other scripts are reading this folder.
# The copy leaves out the tests, which would only be run a second time.
mkdir "$work/package"
cp -R ./*.stet proofs "$work/package"
cd "$work/package"

if ! stet publish ../release blockdonation 1.0.0 > ../printed 2>&1 ||
  grep -q 'error:' ../printed ||
  ! grep -q 'Programs that trust blockdonation will assume its claims\.' ../printed
then
  echo "publishing should report no error, and say that importers will assume the claims:" >&2
  cat ../printed >&2
  exit 1
fi
