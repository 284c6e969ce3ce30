#!/bin/sh
# Checks that the compiler refuses each way around the check that a changed page is private, and
# around the device's record of its writes.
set -eu
mkdir -p tmp
file=tmp/misuse_$$.stet
trap 'rm -f "$file"' EXIT

check() {
  cat > "$file" <<END
import ../disk { SimulatedDisk }
import ../engine/device { Device }
import ../engine/pool { Pool }

pub fn poke(edit pool: Pool<SimulatedDisk>, edit device: Device<SimulatedDisk>) { $1 }
END
  stet check "$file" 2>&1
}

refuse() {
  if output=$(check "$1") || ! echo "$output" | grep -q "error: private-field:"; then
    printf 'This should be refused as read-only: %s\n%s\n' "$1" "$output"
    exit 1
  fi
}

check 'pool.change(2).fill(0); device.write(2, [0; 508])'
refuse 'pool.read(2, found => found.body.fill(0))'
refuse 'pool.cache.forget(2)'
refuse 'pool.device.write(2, [0; 508])'
refuse 'pool.space.drop_reference(2)'
refuse 'device.disk.write(2, [0; 512])'
