# Reviews

## 2027-01-07, at 405ff8f: no bug found

### What was tried
- About 29,000 random runs, with and without `--herds-only`, against a separate model written from README.md and NOTES.md. They mixed every option, sales, open stays, clashing tags, spellings, quoting, column and row orders, several files and pipes. 113 were large, with 1,800 animals. Every contact, date, count and link agreed, and so did the lengths of the chains.
- A bad row at a random place in 60 files of 300,000 rows, with cells of several lines, as a file and through a pipe. Each was refused with the right line.
- A file that's replaced, appended to or emptied while it's read, a link, the same file twice, two files joined, other encodings, the program's own output as its input, the years 0000 and 9999, and huge or malformed options.
- The 10.8 million stays of test/ranches.py, and five awkward shapes of one to four million, such as one feedlot with two million animals. The slowest dozen assumptions took 2.3 s.

### Gaps for the owner to decide
README.md or NOTES.md allows each of these, apart from the lone CR in 3, which neither mentions. Each was seen, with exit code 0 and no warning. The worst are first. Unless it says otherwise, the run is `--sick A1 --linger 0`, on the usual header, this row, and the rows shown:

    A1,Alder,Creek,2026-03-01,2026-03-10

1. **Two animals with one tag can hide an exposed herd.** This lists 17 under Cedar, which had no contact, and never names Birch:

       17,Birch,Creek,2026-03-05,2026-03-06
       17,Cedar,Cedar home,2026-04-01,

   It also happens when both ranches keep a row for each day. With 17 in Birch's rows for Creek and in Cedar's for Cedar home on each of March 5, 6 and 7, the tag is in two herds for three days running. But no two stays share two days, so the run isn't refused, and only Cedar is listed. Should consecutive stays count together in rule 9?
2. **A paddock that's spelled another way loses its contacts.** `Miller's` and `Miller’s`, with a phone's curly apostrophe, are two paddocks, and the report is "No possible contacts." So are `North Creek` and `North-Creek`, `IŞIK` and `Işık`, and a name with and without the invisible U+2068 and U+2069 around it. A ditto mark that a spreadsheet saved, as in `B1,Birch,"""",2026-03-05,2026-03-06`, is taken for a paddock's name, so B1 is missed.
3. **Stray quote marks can still swallow a row.** With a sixth column, `note`, B1 vanishes here, since its row is one cell short, and the report is "No possible contacts.":

       A1,Alder,Creek,2026-03-01,2026-03-10,"
       B1,Birch,Creek,2026-03-05,"

   A row with all its cells vanishes too, if a lone CR parts it from the one before, as in `…2026-03-10,"<CR>B1,Birch,Creek,2026-03-05,2026-03-06,"`. That breaks rule 7 if a lone CR ends a row. It needs mixed line endings, since a CR outside quotes is refused.
4. **A file that's cut short in its last cell is accepted.** If `paddock` is the last column and `Creek` is cut to `Cre`, that contact is missed. If the file ends at `B1,Birch,Creek,2026-01-05,`, the stay lasts forever, and B1 is listed.
5. **A forgotten leaving date makes false contacts.** After `B1,Birch,Creek,2025-01-01,` and `B1,Birch,Home,2025-02-01,`, B1 is exposed in Creek on 2026-03-01, thirteen months after it moved. Likewise, two ranches that each call a paddock `Home` share it.
6. **`--direct-only` can list a contact without showing the meeting** (NOTES.md's two open questions). With these rows, C1 is a "direct contact" whose only chain is through B1. With `--until 2026-03-31` it still is, though it first meets A1 in May.

       B1,Birch,Creek,2026-03-05,2026-03-06
       B1,Birch,Ridge,2026-03-07,2026-03-08
       C1,Cedar,Ridge,2026-03-07,2026-03-08
       A1,Alder,Pen,2026-05-01,2026-05-02
       C1,Cedar,Pen,2026-05-01,2026-05-02

7. **A sale after `--until` moves a contact to its buyer's herd.** If B1 is exposed on March 5 and is Birch's until its sale to Elm on June 1, `--until 2026-03-31` names only Elm. If that sale is only planned, the vet is sent to the wrong ranch.
8. **A change that keeps a file's size and time is missed.** A file that was rewritten through a memory map during the run gave a report that mixed both versions. Replacing, appending to or emptying the file never did.

## 2027-01-08, at d6fce27: one rare bug, and one trivial

Unless it says otherwise, a run below is `a.csv b.csv --sick A1 --linger 0`, where a.csv is:

    animal,herd,paddock,arrived,left
    A1,Alder,Creek,2026-03-01,2026-03-10

### Bugs
1. **A short file's rows can vanish into its header, which hides an exposed herd.** In this b.csv, both lines were typed with all seven cells. The header has a stray quote mark, and the row has an inch mark:

       animal,herd,paddock,arrived,left,horns,"note
       B1,Birch,Creek,2026-03-05,2026-03-06,6",lame

   - **The right answer** is to refuse b.csv at line 1, with exit code 1, as the program does if both marks are in one column. Rule 7 of NOTES.md says that a row with all its cells never vanishes into the header, and README.md's only exception is a row with too few cells. Without the marks, B1 is listed as exposed on 2026-03-05.
   - **The program** printed "No possible contacts.", with exit code 0 and no warning, also with `--herds-only`.
   - It's rare. Rows were lost in 244 of the 19,752 files below, and all the others were refused. Each of the 244 had one or two rows and lost them all, with one mark in the header and the other in the last row.
2. **Lost help text gives the wrong exit code.** `pasture --help >/dev/full` should exit with 3, which README.md gives for lost output. It said that it couldn't write, and exited with 101. A lost report does give 3.

### What was tried
- Two stray quote marks in every pair of cells, the header's too, in files of one to three rows with eight layouts of columns. That's 19,752 files.
- Every character of Unicode 14 apart from the private ones, inside a paddock's name and at its ends, and 270,000 mixes of accents, capitals, spaces and invisible characters. All matched as README.md says, and no control character from a name was printed.
- 600 files of mobs listed animal by animal, 385 of them long enough to be read in pieces. They had routes and names with lengths around the limits of the shortcuts, rows in reverse, sales, and notes of several lines. In 3,600 runs, the herds, contacts, dates, counts and their order agreed with a separate model. The chains' links weren't compared.
- A full disk, closed streams, pipes that stall for over 30 s, a named pipe, standard input that's given twice or is partly read, folders, odd file names, one core, and a limit of 20 open files.
- For speed: 50,000 files, 16,384 columns, a line of 300 MB, a quote left open for five million rows, five million rows in Cyrillic, a million herds, and a chain of a million links, which wasn't printed. The slowest took 10 s, to print a dozen reports on the million herds.

### More gaps for the owner to decide
None of these breaks a rule. Each was seen, with exit code 0 and no warning. The worst are first, and the rows shown are b.csv's, under the usual header.

1. **A one-day stay under another herd takes an animal from its owner for good.** B1 was lent for a day in February, and is exposed in March during a Birch stay that hasn't ended. The report names only Cedar, since the latest stay goes by arrival:

       B1,Birch,Creek,2026-01-01,
       B1,Cedar,Show ring,2026-02-01,2026-02-01

2. **Tags that a spreadsheet has turned into numbers are accepted.** If the seller writes `0017` and the buyer's sheet makes it `17`, the chain ends at the sale, and the buyer's herd is missed. If one ranch's 15-digit tags are all saved as `8.40522E+14`, its cattle become one animal. It has a herd size of 1, and carries the disease between all their paddocks.
3. **A mistyped year hides a contact.** `B1,Birch,Creek,0026-03-05,0026-03-06` is a good row, and the report is "No possible contacts."
4. **Nothing shows that records are missing.** A file with only its header is accepted, so a ranch whose export came out empty looks clear. And `--since 2025-01-01` gives a plain "No possible contacts.", though nothing says where A1 was for the first fourteen months.
5. **The order of the files can decide which ranch is named.** If a contact's last stay is a day at a sale yard, and both seller and buyer list it, the animal goes to the herd whose file is given last.
6. **A full report can be too long to use.** Three years of one sale yard, with 100 arrivals a day that each stay a night, is under 5 MB. Its report is 1.7 GB, since every line has a whole chain. With `--herds-only` it's 17 KB.

The owner has already ruled on parts of the first review's gaps. The tickets at cbd3c75 and 10f254c keep `North-Creek` and Turkish capitals apart (2), the swallowed row that's a cell short (3), the blank leaving date that lasts forever (5), and the sale after `--until` (7).
