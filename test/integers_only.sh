#!/bin/sh
set -e

# Only training may use floats. The rest of the codec names none, and doesn't import what does.
floats='F32|F64|float|[0-9]\.[0-9]|\<[0-9][0-9_]*[eE][-+0-9]|import (math|[a-z./]*/(covariance|training))'
for file in codec/*.stet codec/*/*.stet; do
  case $file in codec/covariance.stet | codec/training.stet) continue ;; esac
  test -f "$file"
  if sed 's|//.*||' "$file" | grep -E "$floats"; then
    echo "$file uses floats" >&2
    exit 1
  fi
done
