#!/bin/sh
# Follows README.md's first steps on a machine that has never seen the package, and then again for a
# second program.

set -eu
. tests/newcomer.sh

new_program viewer
add_package "$package"

new_program second
add_package "$package"
