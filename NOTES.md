# Notes

## Rules that must always hold
1. If two retained releases have different contents behind the same size and time at an address, I'm told, however far apart they were deployed. The same goes for identical contents with different times. Nothing else is reported as either.
2. Proposed times never give different contents at one address the same size and time.
3. Identical contents at one address always receive the same proposed time.
4. The fix never fools a browser that filled its cache before the fix: no file is given a size and time that other contents have at its address today.
5. I can really set the proposed times: names that are links to one file get one time. And a site with nothing wrong is left alone.
6. A survey never passes for a complete one if it couldn't see everything, depends on where `current` leads today, or misses an address that can be served and that I didn't leave out.
7. The survey changes none of my files.
8. A script changes nothing if a surveyed file at an address that it would fix has changed before it starts, and it never says that a file has changed when nothing has.
9. `--ignore` never hides a deployed release, or a file that one serves.
10. I'm told of every surveyed file that clashes with the record, and none clashes once the proposed times are set.
11. A new record loses nothing of the old one except what `--forget` drops, and one that's cut short never passes for a whole one.
12. README.md's routine never puts a release live that its survey didn't compare.

## Other rules that a user would notice
These are the ones that neither SPEC.md nor README.md gives.

### The log and the options
- The log's blank lines and the spaces around a name are ignored. So it can't hold a name that's empty, starts with `#`, has a `/` or a newline in it, or has spaces around it. A comment counts as the name of a folder or link with or without the spaces around it, even if that folder is ignored or that link dangles.
- A log that's empty, or whose last name isn't retained, is refused, even with `--new`.
- A star in an `--ignore` NAME can't be escaped, so the NAME for a folder that's called `a*` also matches `ab`. It may match a logged release that's gone, but not a retained one, be it a folder or a link. Ignoring a link such as `current` doesn't excuse the links that go through it.
- A `--root` that has `..` in it is refused, and a release that lacks the `--root` folder is a gap.
- If `--root`, `--forget`, `--now` or `--format` is given twice, the last one counts.

### What's surveyed
- Every folder directly in RELEASES that isn't ignored is a release, and is compared even if it was never deployed. A link there is a release only if the log or `--new` names it, and other links may then go through it. A release whose way meets any other link there is a gap, as a link or a `--root` folder is, and the gap names the first such link. If `current` itself isn't there, a link through it just dangles.
- Only regular files have addresses. Pipes, sockets, devices and dangling links have none, and other links are followed to where they lead today.
- A link loops if it leads to a folder above itself, or if it can be reached again from where it leads and `--skip` doesn't cut every way around. Each link of a loop is a gap, and isn't followed.
- Only the links to folders among an address's own names count toward the 40 at which it stops, so a few addresses that can't be served may be surveyed and fixed too. A link that loops beyond there is still a gap, and so is one link that takes more than 40 to reach its end.
- A name that's listed but has gone when it's looked up makes the survey incomplete. That includes any name directly in RELEASES, since it may have been a release. So does a release or a surveyed file that comes, goes or changes between the survey's two walks, so an address that's always being rewritten needs `--skip`.
- A file has to be read if it has the address and size of another file or of an entry that isn't forgotten, or if it goes into a new record. So an unreadable file can be a gap with a record, and not without one.

### The replay
- A deployment is a rollback if its release first went live before the one that it replaces. Any other return is a redeploy.
- A browser holds one version of an address, and keeps it while the address is gone. So going back to an older version is a needed download, unless the reader never got the newer one.
- Waste is counted for one reader who asks for every address: one who visits after every deployment, and one who skips whichever deployments waste the most. Its bytes are the files' sizes on disk, without compression or headers.

### Proposed times
- A version keeps the safe time that was live most recently, even one in the future, and all of its copies get that. If it has none, and the record has none for it, it gets the latest free second up to now, with the more recently live version first. A time that hid a change is taken from every version that had it.
- Versions that are tied together by links take one time. The record may have it at any of their addresses, and it has to be safe at all of them.

### Records and output
- A record that lacks its last newline is cut short. A line is malformed if it's blank, has a missing, repeated or unknown field, a negative size or an address that doesn't start with `/`, or is a count that isn't last. The order of the fields and JSON's spacing don't matter.
- `--forget` stands for the start of its second, so an entry that was seen in that second is kept. It drops nothing that the survey adds to a new record.
- In JSON and in a record, a name's byte that isn't UTF-8 appears as the character U+10FE00 plus that byte. In the report it's U+FFFD, as is a control character.
