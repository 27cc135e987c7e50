# Notes

## Open questions
None.

## Rules that must always hold
1. **No contact is missed.** Every animal that a chain can reach from the sick one, by the last day traced, is a contact. A report lists them all, or with `--direct-only` exactly those that shared ground with the sick animal itself by that day, whichever animal exposed them first.
2. **A contact needs shared days.** An animal is listed only if it was in a paddock while a contagious animal was there, or within the lingering period after it left. Sharing a week, or a group on another stay, isn't enough.
3. **Chains never run backward in time.** A contact exposes nobody before its incubation is over, and contaminates no ground that it left before then. The sick animal doesn't wait, and the same goes for it from the trace's start.
4. **Each animal is listed once, with its earliest possible exposure.**
5. **Every printed chain really happened.** It starts at the sick animal, and the records bear out each link.
6. **Bad input is never skipped.** A bad row, a tag that a spreadsheet has rounded or a file with no stays stops the run, with its file and line and no report, since a trace could otherwise miss a herd.
7. **A stay's row never vanishes into another row's cell,** nor into the header's. That's of rows that were typed with all their cells.
8. **Extra spaces in a name never change who is a contact,** and nor do the invisible characters that README.md lists.
9. **No report is printed if a tag is in two herds at once,** which means that it has two stays, under different herds, that share two days or more. The order of rows and files doesn't matter.
10. **`--until` changes nobody's dates or chain.** The contacts are just those that the same trace without it exposes by that day.
11. **`--herds-only` gives the same herds, dates and counts as the full report,** whatever the other options are.
12. **Every animal is listed and counted under the herd of a stay of its own that ends last,** since that's where it can be examined.

## Other rules
- Nobody recovers, and a later exposure doesn't restart a contact's incubation.
- If `--until` is before a report's start, that's given in place of any other reason for having no contacts.
- Records have dates and no times, so an animal that arrives on the day that another leaves is a contact, and with no incubation a chain may have several links on one day.
- If an animal is in two paddocks at once under one herd, both stays count.
- A leaving date of 9999-12-31 means the same as none.
- Only the first bad row or file with no stays is reported, in the order that the files were given. A file with no header either is told that it needs one.
- Clashing tags are reported after those, and before an unknown sick animal. They're in the order of their first rows.
- A herd's size includes the sick animal.
- Herds that tie on first exposure and on contacts are in order of name. Within a herd, contacts are in order of exposure and then tag.
- Every link in a chain is that animal's earliest exposure. Of such chains, one with the fewest links is shown.
- The sick animal is never listed as a contact.
- A row ends with a line feed, with or without a carriage return before it. A lone carriage return doesn't end one.
- A file that changes while it's read, even by growing, is read again or else refused as a file that can't be read, so that two versions aren't mixed. A change is seen by the file's size and modification time, so one that keeps both may be missed.
- A name is printed as it was first spelled, with any control character replaced. Accents count in matching names, but how they were typed doesn't.
