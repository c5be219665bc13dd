# Notes

## Open questions about the spec
- **How finely does the server compare times?** The program assumes whole seconds, as in `Last-Modified` and nginx's `ETag`. Proposed times are safe from collisions on a finer server too, but that server could send identical files again when their times differ within one second, which isn't reported.
- **Where does the deployment order come from?** Folders don't record rollbacks, so the program reads a log that has one release's name on each line.
- **Whose bytes are wasted?** There's no traffic log, so the figures are for one reader who asks for every address: one who visits after every deployment, and one who skips whichever deployments waste the most.
- **Should the program set the times?** The spec says "proposes", so it never writes. It can print a shell script that does.

## Rules that must always hold
1. If two retained releases have different contents behind the same size and time at an address, I'm told, however far apart they were deployed. The same goes for identical contents with different times. Nothing else is reported as either.
2. Proposed times never give different contents at one address the same size and time.
3. Identical contents at one address always receive the same proposed time.
4. The fix never fools a browser that filled its cache before the fix: no file is given a size and time that other contents have at its address today.
5. I can really set the proposed times: names that are links to one file get one time. And a site with nothing wrong is left alone.
6. A survey that couldn't see everything never passes for a complete one.
7. The survey changes none of my files.
