#!/bin/sh
# Makes each edit that README.md invites, alone and in a copy of the project, and checks that it gives
# a release. That runs every proof and test, so it takes several minutes for each edit.
set -eu
cd "$(dirname "$0")/.."
scratch=$(mktemp -d)
trap 'rm -rf "$scratch"' EXIT
status=0

check_edit() {
  file=$1 change=$2 copy=$(mktemp -d "$scratch/copy.XXXXXX")
  git ls-files | tar -cf - -T - | tar -xf - -C "$copy"
  sed "$change" "$file" > "$copy/$file"
  if cmp -s "$file" "$copy/$file"; then
    echo "FAILED: $change doesn't change $file"
    status=1
  elif (cd "$copy" && stet release > release.log 2>&1); then
    echo "Released with $change in $file"
  else
    cat "$copy/release.log"
    echo "FAILED: there's no release with $change in $file"
    status=1
  fi
}

check_edit share/joining.stet 's/anyone_may_join = true/anyone_may_join = false/'
check_edit share/word_list.txt 's/ORES OUCH/ORES ORYX OUCH/'
exit $status
