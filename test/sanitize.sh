#!/bin/sh
# Runs damaged files through the checkout's C code, under AddressSanitizer and
# UndefinedBehaviorSanitizer. The argument is the number of random files.
set -eu

here=$(dirname "$0")
build() {
  "${CC:-cc}" -std=c11 -O1 -g -fsanitize=address,undefined -fno-sanitize-recover=all "$@"
}

echo 'int main(void) { return 0; }' > empty.c
if ! { build empty.c -o empty && ./empty; }; then
  echo "the C compiler's sanitizers don't work here" > "${SKIP_FILE:?}"
  exit 0
fi

build -Wall -Wextra -I"$here/../c" "$here/damage.c" "$here"/../c/*.c -o damage
./damage "${1:-2000000}"
