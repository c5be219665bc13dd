# Notes

## Open questions about the spec
None.

## Rules that must always hold
1. If two retained releases have different contents behind the same size and time at an address, I'm told, however far apart they were deployed. The same goes for identical contents with different times. Nothing else is reported as either.
2. Proposed times never give different contents at one address the same size and time.
3. Identical contents at one address always receive the same proposed time.
4. The fix never fools a browser that filled its cache before the fix: no file is given a size and time that other contents have at its address today.
5. I can really set the proposed times: names that are links to one file get one time. And a site with nothing wrong is left alone.
6. A survey that couldn't see everything never passes for a complete one.
7. The survey changes none of my files.
8. A script changes nothing if a surveyed file at an address that it would fix has changed before it starts.
9. A survey that depends on where `current` leads today never passes for a complete one.
10. `--ignore` never hides a deployed release, or a file that one serves.
11. I'm told of every surveyed file that clashes with the record, and none clashes once the proposed times are set.
12. A new record loses nothing of the old one except what `--forget` drops, and one that's cut short never passes for a whole one.
13. README.md's routine never puts a release live that its survey didn't compare.
14. A script never says that a file has changed when nothing has.
15. A complete survey misses no address that can be served, unless I left it out.

## Other rules that a user would notice
- Times are compared in whole seconds, as in `Last-Modified` and nginx's `ETag`. Identical files whose times differ within one second aren't reported, and the script can leave them so.
- The deployment order comes only from the log, which has one release's name on each line.
- The program never sets a time. It prints a shell script that does.
- Nothing is promised at an address below a `--skip` or outside `--root`. A changed time reaches every link to its file, so it can cause a collision there.
- A time in the future is kept like any other, and given to the version's other copies.
- Every folder directly in RELEASES is a release unless an `--ignore` NAME matches it, and is compared even if it was never deployed. A link there, such as `current`, is a release only if the log or `--new` names it, and ignoring it doesn't excuse the links that go through it.
- A link that the log or `--new` names counts as logged. It's taken for a release that has always led where it does today, so links through it are followed.
- An `--ignore` NAME that's in the log is refused, even if it matches no folder. So is one whose stars match a retained release that the log names, be it a folder or a link, since leaving that out would break rule 10. A star that matches only a logged name whose release is gone isn't refused.
- A star in an `--ignore` NAME can't be escaped, so the NAME for a folder that's called `a*` also matches `ab`.
- An address is a regular file's path below the release's root. Pipes, sockets, devices and dangling links have none.
- A link, a `--root` folder or a logged release whose way meets an unlogged link directly in RELEASES is a gap, which names the first such link. If `current` itself isn't there, a link through it just dangles.
- Other links are followed to where they lead today. One that leaves RELEASES, loops or leads to a folder above itself makes the survey incomplete, and so does a release that lacks the `--root` folder. A `--root` that has `..` in it is refused.
- A link to a folder loops if it can be reached again from there, unless `--skip` cuts every way around. Each link of a loop is a gap, and isn't followed. No gap is listed twice, however many addresses lead to it.
- An address isn't surveyed past 40 links to folders, since Linux follows no more, but a link that loops beyond there is still a gap. Only the address's own names are counted, so a few that can't be served may be surveyed and fixed too. One link that takes more than 40 to reach its end is a gap, as a loop is.
- A name that's listed but has gone when it's looked up makes the survey incomplete. That includes any name directly in RELEASES, since it may have been a release. So does a release or a surveyed file that comes, goes or changes between the survey's two walks, so an address that's always being rewritten needs `--skip`.
- The log's blank lines, lines that start with `#`, and spaces around a name are ignored. A name that isn't retained is listed, and its deployment is left out of the replay. If the log is empty or its last name isn't retained, the program refuses to run.
- A comment is refused if it's the name of a folder or link with or without the spaces around it, even of an ignored folder or a dangling link.
- The log can't hold a name that's empty, starts with `#`, has a `/` or a newline in it, or has spaces around it. `--new` doesn't excuse an empty log, or one whose last name isn't retained.
- If `--root`, `--forget`, `--now` or `--format` is given twice, the last one counts.
- A deployment is a rollback if its release first went live before the one that it replaces. Any other return is a redeploy.
- A browser holds one version of an address, and keeps it while the address is gone. So going back to an older version is a needed download, unless the reader never got the newer one.
- Waste is counted for one reader who asks for every address: one who visits after every deployment, and one who skips whichever deployments waste the most. Its bytes are the files' sizes on disk, without compression or headers.
- A version keeps the safe time that was live most recently. If it has none, and the record has none for it, it gets the latest free second up to now, with the more recently live version first. A time that hid a change is taken from every version that had it.
- A change to a hard-linked file reaches all of its names, including any that weren't surveyed.
- Versions that are tied together by links take one time. The record may have it at any of their addresses, and it has to be safe at all of them. A retired time is never taken from the record.
- A record that lacks its last newline is cut short. A line is malformed if it's blank, has a missing, repeated or unknown field, a negative size or an address that doesn't start with `/`, or is a count that isn't last. The order of the fields and JSON's spacing don't matter.
- `--forget` stands for the start of its second, so an entry that was seen in that second is kept. It drops nothing that the survey adds to a new record.
- A file has to be read if it has the address and size of another file or of an entry that isn't forgotten, or if it goes into a new record. So an unreadable file can be a gap with a record, and not without one.
- In JSON and in a record, a name's byte that isn't UTF-8 appears as the character U+10FE00 plus that byte. In the report it's U+FFFD, as is a control character.
