# Reviews

## 2027-01-07, at aa212f8
One bug, which costs time and memory. I found no wrong finding, unsafe time or lost entry outside the cases that are listed for the owner.

### Bug: nine folders that link to each other hold a survey up for minutes
One release has nine editions, each with one page and a link to each of the others:

    editions='en fr de es it pt nl pl sv'
    for a in $editions; do
      mkdir -p releases/r1/$a; echo $a > releases/r1/$a/index.html
      for b in $editions; do [ $a = $b ] || ln -s ../$b releases/r1/$a/$b; done
    done
    echo r1 > deployed.log
    tmp/main releases deployed.log --format script

- **The right answer** is exit code 3 within seconds, naming a link that loops. NOTES.md says that such a link makes the survey incomplete, and the site has just 9 files and 72 links.
- **The program** gave that answer after 225 seconds and 1.9 GB, and printed nothing until then.
- Each edition costs about ten times more. The report took 2 seconds for seven, and 21 for eight, where it said that "657,608 paths couldn't be surveyed" of a site with 56 links. I stopped the reports for nine and ten at 200 seconds.

### For the owner to decide
I saw each of these. None breaks a written rule, but each could hurt. README.md and NOTES.md don't warn of the first four.

1. **A star that matches the new release lets it go live unfixed.** Add `--ignore '*-old*'` to README.md's routine, and deploy `r2-old-look`, whose page collides with r1's. It isn't in the log yet, so the script leaves it out, and `current` is switched to it with the collision in place. Only the last renewal fails, with exit code 2. Should that be caught before the switch?
2. **A misspelled line in the log keeps a deployed release out of the record.** With the log `r1/`, `r2`, `--format record` leaves out r1's files, says nothing and exits with 0. Once r1 is deleted, its collision with r2 goes unreported. The report does list `r1/` as not retained, but the routine never prints one. Should a record warn of it?
3. **`--record a --record b` reads only b.** A clash with a is missed, with exit code 0, and a new record has none of a's entries. Should a second `--record` be refused?
4. **A script that's cut short can succeed.** Without its `set_time` commands, it exits with 0 and leaves the collision. The survey exits with 2 if it can't write the script, so this takes damage afterward, as in a copy. Should a script refuse, as a record does?
5. **A switched link is noticed only directly in RELEASES.** With `--ignore shared`, let both releases link `/x` to `../shared/live/x`, where `shared/live` leads to one of two folders whose `x` collide. The survey exits with 0. So does one with links through `current`, while `current` is missing or is named in the log.
6. **A fix can cause a collision below `--skip`.** Hard-link r1's `/a` to its `/i.html`, and fix `/a` with `--skip /i.html`. That page can take the time of r2's different page, without a warning.
7. **A script runs even if a release was added after its survey,** so a collision with that release is left, with exit code 0.
8. **A release whose name starts with `#` is a comment in the log.** With `r1`, `#2`, r1 is called the live one, and `#2` never deployed.
9. **A time in the future spreads, and fractions of a second stay.** A live file dated 2099 gives that date to its other copies. Identical files can be left at 5.00 s and 5.25 s, which a server that compares fractions would send again.

### What else I tried, and found right
- **Stars:** 1,500 random sets of NAMEs against a regular expression, on folder names with `*`, `?`, `\`, brackets, newlines, emoji and bytes that aren't UTF-8.
- **Options and the log:** odd spellings of `--root`, `--skip` and times; a byte order mark and CRLF; RELEASES, the log and the record reached through links; the log and the record through pipes, with a record piped into the next survey.
- **Records and scripts:** malformed entries, times at both ends of 64 bits, fractional times before 1970, and a name with the byte FF beside one with U+10FEFF. A full disk or closed output gives exit code 2 in every format.
- **Changes during a survey:** a file cut short, replaced or rewritten, and a release renamed to or from an ignored name. Each gives exit code 3, and a new ignored folder doesn't.
- **Size:** 2,000 releases of 200 files, and 10,000 deployments of 25,000 addresses, took 4 seconds each. A log of a million lines took 1, and 100,000 links took 11.

I didn't try a second disk, a user without permission to read, or a real web server.

## 2027-01-07, at 4265d8e
A second look at the same code, where the review above didn't go. One more bug, which stops deployments but sets no wrong time. The bug above is still open.

### Bug: with 42 releases that each link to the one before, every script refuses to run
Each release has one page, and a link to the previous release:

    for i in $(seq 42); do
      mkdir -p releases/r$i; printf '%02d\n' $i > releases/r$i/index.html
      ln -s ../r$((i - 1)) releases/r$i/previous; echo r$i >> deployed.log
    done
    touch -d 1980-01-01T00:00:00Z releases/*/index.html
    tmp/main releases deployed.log --format script > fix.sh
    sh fix.sh releases

- **The right answer** is a script that sets the times and exits with 0, as it does with 41 releases. The survey is called complete, and nothing has changed since, so by README.md the script's check has no cause to refuse.
- **The program's** script sets no time and exits with 1. After an error from `stat` about too many levels of links, it says that `./r42/previous/…/index.html`, with `previous` 41 times, "has changed since the survey", and to "survey again". Linux can't open that path, so no server could serve it.
- Surveying again gives the same refusal, so the collisions stay, and README.md's routine stops before the switch. `--skip /previous/previous` gets around it.

### For the owner to decide
I saw each of these. None breaks a written rule. The first three can leave a reader with a wrong page, with exit code 0 and no warning.

1. **A new release that's a link goes live unfixed.** Let r1 and r2 be links to `builds/a` and `builds/b`, whose pages collide. Log r1, add `--ignore builds` to the routine, and deploy r2. A link isn't a release until it's logged, which is after the script has run, so the routine succeeds with the collision live. Should the routine rule out such links, or tell the survey which release is new?
2. **The times don't protect a server that compares only the date.** Deploy `Polls close at 8`, `at 9` and `at 10`, all built with the time 1980. The routine dates the first two today, and leaves the third at 1980, since its size differs. Python's `http.server` then answers 304 to a reader who holds `at 9`. SPEC.md assumes a server that compares the size too, but `If-Modified-Since` carries none. Should README.md warn of that?
3. **A record doesn't say which `--root` it was made with.** Record r1's `public/i.html` without `--root`, delete r1, and survey a colliding r2 with that record and `--root public`. The clash is missed. An empty `--root ''`, as from an unset variable, is taken for none. Should a record that shares no address with the site draw a warning?
4. **The routine doesn't check that `$new` is there.** A typo, or a rollback to a deleted release, is logged and leaves `current` dangling before the last renewal fails. The routine then refuses to deploy even a good release, until the log is mended by hand. It can't make a site's first deployment either, since the log is empty.
5. **A shared folder costs its full size in every release.** With `--ignore shared`, 100 releases that link to the same 200,000 uploads took 69 seconds and 3.3 GB. One release took 1 second and 131 MB. The routine surveys three times.
6. **A link whose own path is about 5 KB makes the survey incomplete,** with "the path or the operation is invalid", though a file beside it is surveyed. And two releases nested 5,000 folders deep were still being surveyed when I stopped at 100 seconds, while 200 deep took no time.
7. **`--now @5` is refused,** though `--retire` and `--forget` take that form, and README.md calls all three a TIME.

### What else I tried, and found right
- **Permissions:** modes 000, 400 and 100 on RELEASES, a release, a folder, a file, an ignored folder and the log. What can't be read gives exit code 2 or 3, as does running out of open files.
- **Names:** 269 odd ones, including every single byte that can be a name, as folders, files, link targets and dangling links. Each went through the report, JSON, a record that Python rewrote with CRLF and escapes, and the script in dash and bash.
- **Arguments:** options before RELEASES, odd names for it, and absolute links with RELEASES given as `.`, `..` or `../releases`.
- **Scripts:** two at once, `POSIXLY_CORRECT` and other settings that could change what `stat` prints, and an immutable file, after which a new script finishes the job.
- **Files:** two of 4.6 GB that differ only at the end, and one swapped for a pipe or a link to `/dev/zero` during the survey, which gives exit code 3.
- **Size:** 10,000 deployed releases of 100 files took 15 seconds for a record. With a million different addresses, the report took 12.

I didn't try a second disk inside RELEASES, or a server that sends an `ETag`.
