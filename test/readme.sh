#!/bin/sh
# Each example in README.md has to print the text that's shown after it, apart from blank lines.
set -u

folder=tmp/readme
mkdir -p $folder
trap 'rm -rf $folder' EXIT
status=0

# Inside the package's own folder, it's imported as plain `renamer`.
awk -v folder=$folder '
  /^```stet$/ { file = folder "/example_" ++count ".stet"; next }
  /^```text$/ { file = folder "/example_" count ".txt"; next }
  /^```$/ { file = "" }
  file && NF { sub(/^import study\//, "import "); print > file }
' README.md

for example in $folder/*.stet; do
  if ! stet run "$example" | grep . | diff "${example%.stet}.txt" -; then
    echo "README.md's $(basename "$example" .stet) doesn't print what's shown."
    status=1
  fi
done

exit $status
