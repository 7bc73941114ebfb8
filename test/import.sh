#!/bin/sh
# Follows README.md's commands, and checks that its example prints what's shown there. `stet add`
# refuses some unproved guards that `stet prove` passes in this folder.
set -e
package=$(pwd)
folder=$(mktemp -d)
trap 'rm -rf "$folder"' EXIT

# Prints the lines of README.md's blocks in one language.
blocks() { sed -n "/^\`\`\`$1\$/,/^\`\`\`\$/p" "$package/README.md" | grep -v '^```'; }

cd "$folder"
eval "$(blocks sh | sed '/^stet add /q' | sed 's|PATH/TO/THIS/FOLDER|"$package"|')"
blocks stet > src/main.stet
test "$(stet run)" = "$(blocks text)"
stet build src/main.stet -o "$folder/example"
test "$("$folder/example")" = "$(blocks text)"

cat > src/main.tests <<'END'
test "the next job reads none of what was left unread, and all that's typed afterwards" {
  var tty = Tty.new(Job(1)), buffer = [u8(0); 64], screen = List<u8>(), now = Moment.epoch()
  _ = tty.press_all(each("", "12 High St\r\u{4}7 Mi"))
  tty.set_mode(:raw(taxitty.Raw { enough: 1000, timeout: each(none, 0s, 100ms) }))
  _ = tty.read(Job(1), edit buffer[..1], now)
  _ = tty.press_all("4929".repeat(each(0, 1, 200)))
  hand_on(edit tty, Job(2), edit screen)
  expect tty.read(Job(2), edit buffer, now) == :waiting(none)
  _ = tty.press_all("docks\r")
  expect tty.read(Job(2), edit buffer, now) == :bytes(6) and buffer[..6] == "docks\n"
}
END
stet test src/main.tests
