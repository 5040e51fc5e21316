#!/bin/sh
# The shared table has every look-up that the plain one has.
# tests/shared/against_plain.tests compares the answers.
set -eu

names=$(sed -n 's/^pub fn Table\.\([a-z_]*\)(self.*/\1/p' ./*.stet)
[ -n "$names" ]
status=0
for name in $names; do
  if ! grep -q "^pub fn SharedTable\.$name(self" shared_table.stet; then
    echo "the shared table lacks $name"
    status=1
  fi
done
exit $status
