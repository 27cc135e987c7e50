# Reviews

## 2027-01-07, at 405ff8f: no bug found

### What was tried
- About 29,000 random runs, with and without `--herds-only`, against a separate model written from README.md and NOTES.md. They mixed every option, sales, open stays, clashing tags, spellings, quoting, column and row orders, several files and pipes. 113 were large, with 1,800 animals. Every contact, date, count and link agreed, and so did the lengths of the chains.
- A bad row at a random place in 60 files of 300,000 rows, with cells of several lines, as a file and through a pipe. Each was refused with the right line.
- A file that's replaced, appended to or emptied while it's read, a link, the same file twice, two files joined, other encodings, the program's own output as its input, the years 0000 and 9999, and huge or malformed options.
- The 10.8 million stays of test/ranches.py, and five awkward shapes of one to four million, such as one feedlot with two million animals. The slowest dozen assumptions took 2.3 s.

### Gaps for the owner to decide
README.md or NOTES.md allows each of these, apart from the lone CR in 3, which neither mentions. Each was seen, with exit code 0 and no warning. The worst are first. Unless it says otherwise, the run is `--sick A1 --linger 0`, on the usual header, this row, and the rows shown:

    A1,Alder,Creek,2026-03-01,2026-03-10

1. **Two animals with one tag can hide an exposed herd.** This lists 17 under Cedar, which had no contact, and never names Birch:

       17,Birch,Creek,2026-03-05,2026-03-06
       17,Cedar,Cedar home,2026-04-01,

   It also happens when both ranches keep a row for each day. With 17 in Birch's rows for Creek and in Cedar's for Cedar home on each of March 5, 6 and 7, the tag is in two herds for three days running. But no two stays share two days, so the run isn't refused, and only Cedar is listed. Should consecutive stays count together in rule 9?
2. **A paddock that's spelled another way loses its contacts.** `Miller's` and `Miller’s`, with a phone's curly apostrophe, are two paddocks, and the report is "No possible contacts." So are `North Creek` and `North-Creek`, `IŞIK` and `Işık`, and a name with and without the invisible U+2068 and U+2069 around it. A ditto mark that a spreadsheet saved, as in `B1,Birch,"""",2026-03-05,2026-03-06`, is taken for a paddock's name, so B1 is missed.
3. **Stray quote marks can still swallow a row.** With a sixth column, `note`, B1 vanishes here, since its row is one cell short, and the report is "No possible contacts.":

       A1,Alder,Creek,2026-03-01,2026-03-10,"
       B1,Birch,Creek,2026-03-05,"

   A row with all its cells vanishes too, if a lone CR parts it from the one before, as in `…2026-03-10,"<CR>B1,Birch,Creek,2026-03-05,2026-03-06,"`. That breaks rule 7 if a lone CR ends a row. It needs mixed line endings, since a CR outside quotes is refused.
4. **A file that's cut short in its last cell is accepted.** If `paddock` is the last column and `Creek` is cut to `Cre`, that contact is missed. If the file ends at `B1,Birch,Creek,2026-01-05,`, the stay lasts forever, and B1 is listed.
5. **A forgotten leaving date makes false contacts.** After `B1,Birch,Creek,2025-01-01,` and `B1,Birch,Home,2025-02-01,`, B1 is exposed in Creek on 2026-03-01, thirteen months after it moved. Likewise, two ranches that each call a paddock `Home` share it.
6. **`--direct-only` can list a contact without showing the meeting** (NOTES.md's two open questions). With these rows, C1 is a "direct contact" whose only chain is through B1. With `--until 2026-03-31` it still is, though it first meets A1 in May.

       B1,Birch,Creek,2026-03-05,2026-03-06
       B1,Birch,Ridge,2026-03-07,2026-03-08
       C1,Cedar,Ridge,2026-03-07,2026-03-08
       A1,Alder,Pen,2026-05-01,2026-05-02
       C1,Cedar,Pen,2026-05-01,2026-05-02

7. **A sale after `--until` moves a contact to its buyer's herd.** If B1 is exposed on March 5 and is Birch's until its sale to Elm on June 1, `--until 2026-03-31` names only Elm. If that sale is only planned, the vet is sent to the wrong ranch.
8. **A change that keeps a file's size and time is missed.** A file that was rewritten through a memory map during the run gave a report that mixed both versions. Replacing, appending to or emptying the file never did.
