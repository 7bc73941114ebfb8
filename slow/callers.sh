#!/bin/sh
# Releases a new program for each call in README.md's table, one that makes them all, and the demo.
# A proof that only just passes in this folder can fail in any of them. Run it from the package's
# top, after any change to the code or its claims.
set -e
package=$(pwd)
folder=$(mktemp -d)
trap 'rm -rf "$folder"' EXIT

statement() {
  case $1 in
    Tty.new) echo 'tty = Tty.new(tty.foreground, taxitty.Sizes { line: 80, input: 200 })' ;;
    press) echo '_ = tty.press(55)' ;;
    press_all) echo '_ = tty.press_all("12 High St")' ;;
    take_output) echo 'var screen = [u8(0); 64]; _ = tty.take_output(edit screen)' ;;
    read) echo 'var line = [u8(0); 64]; _ = tty.read(Job(1), edit line, Moment.epoch())' ;;
    cancel_read) echo 'tty.cancel_read()' ;;
    write) echo '_ = tty.write("cab> ")' ;;
    set_mode) echo 'tty.set_mode(:raw(taxitty.Raw { enough: 4, timeout: 100ms }))' ;;
    set_foreground) echo 'tty.set_foreground(Job(2))' ;;
    hand_on) echo '_ = tty.hand_on(Job(2))' ;;
    half_typed) echo 'tty = Tty.new(Job(tty.half_typed().size))' ;;
    cursor) echo 'tty = Tty.new(Job(tty.cursor()))' ;;
    *) echo "no statement makes the call $1" >&2; exit 1 ;;
  esac
}

program() {
  printf 'import dispatch/taxitty { Job, Tty }\n\nfn main() {\n  var tty = Tty.new(Job(1))\n'
  for name in "$@"; do
    printf '  '
    statement "$name"
  done
  printf '  Console.print("job {Int(tty.foreground)}")\n}\n'
}

# Releases and runs main.stet, as a new program with this name. A proof that's left in this
# machine's cache could hide a failure, so it does without that.
release() {
  echo "== $1"
  stet new "$folder/$1" tool empty > /dev/null
  cd "$folder/$1"
  stet add "$package" dispatch/taxitty > /dev/null
  mv "$folder/main.stet" src/main.stet
  stet release --fresh
  out/main
}

calls=$(sed -n '/^## Calls$/,/^## Keys$/s/^| `\([A-Za-z_.]*\)(.*/\1/p' README.md)
test -n "$calls"
program $calls > "$folder/main.stet"
release every_call

for call in $calls; do
  program "$call" > "$folder/main.stet"
  release "only_${call#Tty.}"
done

sed 's|^import taxitty|import dispatch/taxitty|' "$package/demo/main.stet" > "$folder/main.stet"
release demo
