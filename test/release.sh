#!/bin/sh
# Releases a new program that writes a prompt. That proves the package's claims again, for just the
# code that the program uses, and without the saved proofs in this folder.
set -e
package=$(pwd)
folder=$(mktemp -d)
trap 'rm -rf "$folder"' EXIT
stet new "$folder/office" tool empty
cd "$folder/office"
stet add "$package" dispatch/taxitty
cat > src/main.stet <<'END'
import dispatch/taxitty { Job, Tty }

fn main() {
  var tty = Tty.new(Job(1))
  if tty.write("cab> ") is :all { Console.print("written") }
}
END
stet release
test "$(out/main)" = written
