#!/bin/sh
# A program can't copy a Card. This is a script because tests may copy anything.
set -eu
mkdir -p tmp
folder=$(mktemp -d tmp/misuse_XXXXXX)
trap 'rm -rf "$folder"' EXIT

# The program's first line is the argument.
check_program() {
  cat > "$folder/main.stet" <<END
import ../../cardhost { Card }

pub fn read_both(edit card: Card) {
  $1
  _ = other.read(0, 1)
  _ = card.read(0, 1)
}
END
  stet check "$folder/main.stet" > "$folder/report" 2>&1
}

check_program 'var other = cardhost.mount()' || { cat "$folder/report"; exit 1; }
if check_program 'var other = copy card'; then
  echo "a Card was copied"
  exit 1
fi

grep -q unique "$folder/report" || { cat "$folder/report"; exit 1; }
