#!/bin/sh
# Tests the output and exit codes of the built program, $PROGRAM. It runs in an empty folder.
set -eu

# Runs a command, saves what it prints in the files out and err, and checks its exit code.
expect_exit() {
  expected_code=$1
  shift
  code=0
  "$@" > out 2> err || code=$?
  if [ "$code" != "$expected_code" ]; then
    echo "$*: expected exit code $expected_code, but got $code: $(cat err)"
    exit 1
  fi
}

expect_text() {
  grep -qF -- "$2" "$1" || { echo "expected '$2' in $1, but got: $(cat "$1")"; exit 1; }
}

mkdir -p site/a site/b
echo one > site/a/x
echo two > site/b/x
printf 'a\nb\n' > log

# The server sends whole seconds, so these two look alike.
touch -d @1000.25 site/a/x
touch -d @1000.75 site/b/x
expect_exit 1 "$PROGRAM" site log
expect_text out 'Changed but looks unchanged: 1 collision'

# The script fails if a file is missing, if any one of its commands fails, or if it isn't given the
# folder.
write_script() {
  touch -d @1000 site/?/x
  expect_exit 1 "$PROGRAM" site log --format script "$@"
  mv out fix.sh
}

mkdir failing
cat > failing/touch << END
#!/bin/sh
$(command -v touch) "\$@"
case \$* in *"\$FAIL_AT"*) exit 1 ;; esac
END
chmod +x failing/touch

for release in a b; do
  write_script
  mv "site/$release/x" aside
  expect_exit 1 sh fix.sh site
  expect_text err "$release/x"
  test ! -e "site/$release/x"
  mv aside "site/$release/x"

  write_script
  expect_exit 1 env PATH="$PWD/failing:$PATH" FAIL_AT="$release/x" sh fix.sh site
  test ! -s err
done
write_script
for folder in '' missing; do
  if (cd site && sh ../fix.sh $folder 2> ../err); then
    echo "the script succeeded on the folder '$folder'"
    exit 1
  fi
done

# A script that was written before a correction mustn't hide it.
for release in r2 r1; do
  mkdir -p polls/r1 polls/r2
  echo 'Polls close at 8' | tee polls/r1/index.html > polls/r2/index.html
  touch -d 2026-11-02T09:00:00Z polls/r1/index.html
  touch -d 2026-11-03T09:00:00Z polls/r2/index.html
  echo r1 | expect_exit 1 "$PROGRAM" polls - --format script
  mv out fix.sh

  echo 'Polls close at 9' > "polls/$release/index.html"
  if [ "$release" = r1 ]; then touch -d 2026-11-02T09:00:00Z polls/r1/index.html; fi
  ls -lR --full-time polls > before
  expect_exit 1 sh fix.sh polls
  expect_text err "$release/index.html"
  expect_text err 'survey again'
  ls -lR --full-time polls | cmp - before
done

# A disk may store another time than it's given, as ext4 does for any after the year 2446.
write_script --now 2727-01-01T00:00:00Z
touch -d 2727-01-01T00:00:00Z probe
if [ "$(date -ur probe +%Y)" = 2727 ]; then
  expect_exit 0 sh fix.sh site
else
  expect_exit 1 sh fix.sh site
fi

# From a folder that was entered by a link, .. has to mean to the script what it did to the survey.
mkdir staging
cp -R site/a site/b staging
ln -s ../site/b staging/current
touch -d @1000 site/?/x staging/?/x
(
  cd staging/current
  "$PROGRAM" .. ../../log --format script | sh -s ..
)
for release in a b; do
  test "$(stat -c %Y "staging/$release/x")" = 1000 || { echo "the script changed staging"; exit 1; }
done
expect_exit 0 "$PROGRAM" site log

touch -d @1000.25 site/a/x
touch -d @1001 site/b/x
expect_exit 0 "$PROGRAM" site log

# The script has to work on any name, and through both kinds of link.
for name in "it's \$(touch planted)" -n "$(printf 'line\nbreak')" "$(printf 'caf\351')"; do
  echo one > "site/a/$name"
  echo two > "site/b/$name"
  touch -d @1 "site/a/$name" "site/b/$name"
done
ln site/a/-n site/b/hard
ln -s ../a/-n site/a/soft
ln -s "$PWD/site/b/-n" site/b/soft
ln -s "$PWD/site/b" site/current
ln -s gone "site/b/$(printf 'dangling\351')"

snapshot() { ls -lRci --full-time site; }
snapshot > before
expect_exit 1 "$PROGRAM" site log
expect_text out 'Changed but looks unchanged: 5 collisions'
expect_exit 1 "$PROGRAM" site log --format script
snapshot | cmp - before

# The user's CDPATH mustn't send the script to another folder of the same name.
mkdir -p elsewhere/site
CDPATH=elsewhere sh out site
test ! -e site/planted
expect_exit 0 "$PROGRAM" site log

# The survey reaches files whose paths are too long for one system call, so the script has to.
for release in a b; do (
  cd "site/$release"
  for folder in $(seq -f %0200g 25); do mkdir "$folder" && cd -P "$folder"; done
  echo "$release" > x
  touch -d @1 x
) done
write_script
for shell in sh $(command -v bash); do
  mv "site/a/$(seq -f %0200g 1)" aside
  expect_exit 1 "$shell" fix.sh site
  expect_text err "a/$(seq -s / -f %0200g 25)/x has changed"
  expect_text err 'survey again'
  mv aside "site/a/$(seq -f %0200g 1)"
done
TZ=EST5 sh fix.sh site
expect_exit 0 "$PROGRAM" site log

ln -s "$PWD/log" site/a/outside
expect_exit 3 "$PROGRAM" site log
expect_text out 'a/outside: it leads out of the releases folder'

# An absolute link may spell the folder as the command line did, and may have its name twice.
# Another site's `current` isn't this one's.
mkdir -p www disk/a other/www
ln -s ../disk www/www
ln -s a disk/current
ln -s "$(pwd -P)/www/www/current/www/x" disk/a/ours
ln -s "$(pwd -P)/other/www/current/x" disk/a/theirs
(
  cd www
  echo a | expect_exit 3 "$PROGRAM" www -
  expect_text out 'a/ours: it goes through current'
  expect_text out 'a/theirs: it leads out of the releases folder'
)

expect_exit 2 "$PROGRAM" missing log
expect_text err 'no such file or folder'

expect_exit 0 "$PROGRAM" --help
expect_text out usage
expect_text out "'tmp.*'"
