# Shared Pasture Contact Tracer

`pasture` helps a veterinarian decide which herds to examine first when an animal falls sick. It reads the ranches' lists of which animal was in which paddock and when, and finds the cattle that shared ground with the sick one, directly or through others. It's quick enough to try several assumptions during one call.

## Tracing a sick animal
Build the program, and try it on the sample records. Here A1 has been contagious since March 4, and ground stays contaminated for two days after a contagious animal leaves it.

    stet build -o tmp/pasture
    tmp/pasture demo/stays.csv --sick A1 --since 2026-03-04 --linger 2

```text
Sick animal: A1, of Alder
Assuming: contagious from 2026-03-04, and lingering for 2 days
4 possible contacts in 2 herds, earliest exposure first.

herd     first exposed  contacts  herd size
Birch    2026-03-08            2          3
Dogwood  2026-03-27            2          2

herd     animal  exposed     chain
Birch    B1      2026-03-08  A1 > B1 (Creek, 2026-03-08)
Birch    B2      2026-03-08  A1 > B2 (Creek, 2026-03-08)
Dogwood  D1      2026-03-27  A1 > B1 (Creek, 2026-03-08) > D1 (Ridge, 2026-03-27)
Dogwood  D2      2026-04-06  A1 > B1 (Creek, 2026-03-08) > D1 (Ridge, 2026-03-27) > D2 (Dogwood home, 2026-04-06)
```

The first table has the herds to examine, with the one that was exposed first at the top. The second has each possible contact, its earliest exposure and the chain that leads to it. In a chain, `> D1 (Ridge, 2026-03-27)` says where and when D1 was exposed by the animal before it.

## Your records
Give it one or more comma-separated files in UTF-8, such as one from each ranch. Each needs this header, and a row for each stay of an animal in a paddock.

```text
animal,herd,paddock,arrived,left
A1,Alder,Creek,2026-03-02,2026-03-10
B3,Birch,Birch home,2026-02-01,
```

- A stay includes both of its dates. Leave `left` blank if the animal is still there.
- Rows and columns may be in any order, and other columns are ignored.
- A tag, a herd or a paddock must have the same name in every file, though capitals and extra spaces don't matter.
- One tag is one animal, so a chain follows it through a sale. It's listed under the herd of its stay that ends last.

The program prints no report if a row is bad, a file has no stays, or a tag is in two herds at once. It tells you what to correct. [The finer rules for files](#the-finer-rules-for-files) has the details.

## Options
| Argument | Meaning |
|-|-|
| `FILE...` | These are the lists of stays. `-` is standard input. |
| `--sick TAG` | This is the sick animal. Giving two is refused, so trace each in a run of its own. |
| `--linger DAYS` | Ground stays contaminated for this long. With 2, a contagious animal that leaves on the 25th exposes one that arrives by the 27th. |
| `--since DATE` | The sick animal became contagious on this day. The default is the start of its first stay. |
| `--incubation DAYS` | A contact takes this long to become contagious, from its earliest exposure. The default is 0. |
| `--until DATE` | This is the last day traced, usually the day of the call. It may be given once, and applies to every report. |
| `--herds-only` | The report leaves out the contacts and their chains. |
| `--direct-only` | The report lists and counts only the contacts that shared ground with the sick animal itself. |

You must give a file, `--sick` and `--linger`. Repeat `--since`, `--linger` or `--incubation` to get a report for every combination, with the files read only once. Reports go by those options in that order, and by each one's values in the order given.

    tmp/pasture demo/stays.csv --sick A1 --linger 0 --linger 2 --linger 14 --herds-only

### Incubation, and a last day
Without these two options, every contact passes the disease on from the day that it's exposed, to the end of the records, so a trace may reach nearly every animal.

    tmp/pasture demo/stays.csv --sick A1 --since 2026-03-04 --linger 2 --incubation 7 --until 2026-03-31

```text
Sick animal: A1, of Alder
Traced until: 2026-03-31
Assuming: contagious from 2026-03-04, incubating for 7 days, and lingering for 2 days
3 possible contacts in 2 herds, earliest exposure first.

herd     first exposed  contacts  contagious  herd size
Birch    2026-03-08            2           2          3
Dogwood  2026-03-27            1           0          2

herd     animal  exposed     contagious from  chain
Birch    B1      2026-03-08  2026-03-15       A1 > B1 (Creek, 2026-03-08)
Birch    B2      2026-03-08  2026-03-15       A1 > B2 (Creek, 2026-03-08)
Dogwood  D1      2026-03-27  2026-04-03       A1 > B1 (Creek, 2026-03-08) > D1 (Ridge, 2026-03-27)
```

**Incubation here means the time until an animal is contagious, not until it looks sick. If in doubt, give the shortest,** since one that's too long can miss contacts.

A contact is contagious from that many days after its earliest exposure, wherever it then stands, and only from then does it contaminate ground. A stay that ended before that day contaminates nothing, however long the lingering period. The sick animal doesn't wait. `contagious from` gives the day, or `never` if it would be after 9999-12-31.

`--until` cuts a trace short, and changes nobody's dates or chain. An exposure on that day counts, and a contact that's still incubating is listed. All the records are still read, so a later bad row or clashing tag refuses the run, and an animal that's sold later is listed under its buyer's herd. If the day is before a report's start, the report says so.

With both options, `contagious` counts each herd's contacts that are contagious on or before the last day traced. The sick animal isn't counted.

### Only the direct contacts
The first calls go to the ranches whose cattle shared ground with the sick animal itself.

    tmp/pasture demo/stays.csv --sick A1 --since 2026-03-04 --linger 2 --direct-only

```text
Sick animal: A1, of Alder
Assuming: contagious from 2026-03-04, and lingering for 2 days
2 direct contacts in 1 herd, earliest exposure first.

herd   first exposed  contacts  herd size
Birch  2026-03-08            2          3

herd   animal  exposed     chain
Birch  B1      2026-03-08  A1 > B1 (Creek, 2026-03-08)
Birch  B2      2026-03-08  A1 > B2 (Creek, 2026-03-08)
```

A direct contact was in a paddock while the sick animal was there and contagious, or within the lingering period after such a stay. With `--until`, it must have been there on or before that day. The table has only the herds with one. Their ranking, `first exposed`, `contacts` and `contagious` go by those animals alone, and `herd size` is still the whole herd's.

**The option only leaves contacts out, and changes no contact's dates or chain.** An animal that was exposed through others before it met the sick one is listed with that earlier exposure, so its chain has several links, and may name animals that aren't listed. The meeting itself isn't shown. If it first meets the sick one after `--until`, it's left out, however early it was exposed.

## Mistakes that the program can't see
It accepts each of these without a warning, and may then miss a contact or name the wrong herd. Look for them before you rely on "No possible contacts."

- **A name that's spelled another way is another name.** `North-Creek` and `NorthCreek` aren't `North Creek`, and Turkish `IŞIK` isn't `Işık`. A phone's curly apostrophe makes `Miller’s` differ from `Miller's`, and a ditto mark that a spreadsheet has saved is taken for a name of its own.
- **A tag that has lost its zeros is another animal.** A chain doesn't go on from `0017` to `17`.
- **Two paddocks with one name are taken for one.** Give private paddocks names such as `Alder home`.
- **Two animals with one tag are taken for one,** unless they have two stays, under different herds, that share two days or more. So they escape the check for clashes if there's a row for each day.
- **A forgotten leaving date makes a stay last forever,** even if the animal has later stays.
- **A mistyped year is accepted,** such as `0026` for `2026`.
- **Missing stays look like no contact.** The program can't tell that a row or a ranch's file was left out.
- **A file that's cut short in its last cell is accepted,** if what's left could be right. `Creek` may become `Cre`, or a leaving date may become blank.
- **Stray quote marks can swallow a row** that follows a lone carriage return. They can also do so if that row, or the one that swallows it, has too few cells.

## What's proved and what's only tested
The search is proved: once the records have been read, it finds the right contacts, dates and herds for any stays, any sick animal and any options. Reading the files and printing the report are mostly only tested. The proofs cover every run that finishes. That a search does finish, and never crashes, is only tested.

**These things are proved of the search.**
- It finds every animal that a chain of contacts reaches by the last day traced, and no other. It finds each once, with its earliest possible exposure.
- The records bear out every link. Each animal stood on ground that the one before it had contaminated while contagious. So every chain leads back to the sick animal, none runs backward in time, and no contact passes the disease on before its incubation is over.
- A stay contaminates its paddock from the animal's arrival or its first contagious day, whichever is later, to the end of the lingering period. It contaminates nothing if the animal left before it was contagious.
- An earlier start, a longer lingering period or a shorter incubation never loses a contact or delays its exposure.
- `--until` changes no contact's dates. Without `--direct-only`, it keeps just the contacts that are exposed by that day.
- `--direct-only` keeps just the contacts that shared ground with the sick animal itself by the last day traced. If there are any contacts, it keeps at least one. Without the option, all are kept.
- Every animal is counted under the herd of a stay of its own that ends last, and of those, one that began last. Each herd's size counts just those animals.
- The table of herds has just the herds with a contact that's kept, each once. Its `first exposed`, `contacts` and `contagious` are right, and are the same with `--herds-only`. The herds are in order of first exposure, and then of most contacts.
- The assumptions to trace are all the combinations of `--since`, `--linger` and `--incubation`, and no others. An answer is never paired with the wrong assumption. The day that's found for the default `--since` is the animal's earliest arrival.
- No report is made if a tag has two stays, under different herds, that share two days or more. The check finds every such tag and no other, each once, with two of its herds and a day that they share.

**A few steps of reading are proved,** each by itself.
- However long a file is, what's read from it is put together in order, with no gap and no overlap.
- A row whose cells are found to be bad isn't passed over.
- To save time, a row may be taken for a copy of an earlier one under another tag. That only happens if the two differ in nothing else.
- Once a row has been understood, its stay isn't lost, and no stay is invented. Each keeps its tag, herd and paddock, provided that names are matched rightly.
- Once their accents, spaces and invisible characters have been tidied, two names match exactly when they're the same apart from the capitals A to Z.

**Some things are checked on every run.** A file, though not a pipe, is refused if its size or modification time changes while it's read, or if what was read doesn't join up or reach the file's end. Indexes and arithmetic that the compiler can't prove safe are checked too, and so is that every stay has an animal.

**The rest is only tested.**
- Reading rows is tested against a plain reader, on good and damaged files. That covers splitting lines, reading dates, deciding which rows are bad, numbering their lines, and joining up the steps above. So it isn't proved that bad input is never skipped, even a rounded tag or a file with no stays, or that no row vanishes (rules 6 and 7 of NOTES.md).
- Tidying names (rule 8), matching them across all the records, and finding the sick animal by its tag are tested.
- It's tested that the last row read decides an animal's herd, if two herds' last stays have the same dates.
- Plain models check that a chain has the fewest links, and which of several equally short ones is shown.
- Reading the options and choosing the exit code are tested.
- Printing is tested: that each assumption gets its report, that just the contacts that are kept get a line, and that each line shows the right chain and dates. So are the columns, the wording, and the order of reports, contacts and herds that tie. One test checks every printed chain for about a million stays, and another checks the reports on ten million.

## The finer rules for files
**Bad rows.** A row is bad if it has more or fewer cells than the header, a blank name or arrival, a date that isn't YYYY-MM-DD or a leaving date before its arrival. Empty rows and repeated stays are harmless.

**Files with no stays.** Every file, and standard input too, must have a stay under its header, or its ranch would look clear. A file with none is refused like a bad row, at the header's first line. Look for a stray quote mark, export it again or leave it out.

**Names.** Matching ignores capitals, and the invisible characters U+00AD, U+200B to U+200F, U+202A to U+202E, U+2060 and U+FEFF. It then takes any run of white space for one space, and ignores it at the ends. The tag given to `--sick` is matched in the same way. A name with nothing left is blank, so its row is bad.

**A tag in two herds.** The run is refused if any tag has two stays, under different herds, that share two days or more, whether or not the trace would reach it. A stay with no leaving date lasts forever, and one shared day is a hand-over. The message counts those tags and shows up to 20, each with two herds and a shared day. Give the animals different tags, or correct the dates of the sale.

**An animal's herd.** Since the stay that ends last decides, a day's loan doesn't take an animal from its owner. Ties go to the later arrival, and then to the last row read. So where two herds' last stays have the same dates, the order of rows and files decides.

**Rounded tags.** A spreadsheet may save many long tags as one rounded number, such as `8.40003E+14`. So a row is bad if its tag, as it's matched, is one digit, perhaps a point or comma and more digits, then `E+` or `e+`, and digits. Format that column as text, and enter the tags again. `12E4` and `E+14` are good tags, and herds and paddocks aren't checked.

**Quote marks.** A cell in quotes may have several lines. But two stray quote marks, such as ditto marks in a column of notes, would make one cell of the rows between them. So a row that runs over several lines, even the header, is bad if its cells together hold at least as many commas as separate the header's columns: with six columns, five or more. A row on one line may hold any number.

## Exit codes
| Code | Meaning |
|-|-|
| 0 | It printed a report, even one with no contacts. |
| 1 | A row is bad, a file has no stays, a tag is in two herds at once, or the sick animal is unknown. |
| 2 | An argument is wrong, or a file can't be read. |
| 3 | Some of the output was lost. |
| 141 | A reader such as `head` stopped early. |

## For programmers
src/contagion.stet says what a chain of contacts is, and `stet prove --list-claims` lists the claims. NOTES.md has the rules that must always hold. To check a change, run `stet prove --thorough` and then `stet test --thorough --scripts`.

| In src/ | Job |
|-|-|
| loading, sheet, cells, dates | Read and parse the files on all cores |
| repeats | Recognize a row that differs from an earlier one only in its tag, without parsing it |
| batch, records, groups, legs | Store animals with the same paddock and dates as one group, and an animal's run of stays with its mob as one leg |
| names, keys, slots | Number the tags, herds and paddocks |
| clashes | Find the tags that are in two herds at once |
| index, week_table | List the groups by day, and find them by paddock and week in a hash table |
| choices | Combine the options into the assumptions to trace |
| sweep, trace, spread | Follow overlapping stays a day at a time, with chains or without |
| direct | Find the animals that shared ground with the sick one |
| herds, report, chains | Rank the herds and print the chains |
| stays, contagion | Say when a stay contaminates its paddock, and what a whole trace has to find |
| proofs/ | Hold each module's lemmas |
| command/ | Test the whole command, with a file for each rule |
| model, plain_sheet, trials | Give the tests a plain tracer, a plain reader and made-up stays |

To read a module without its proofs, run `stet doc src/sweep.stet --code`.

## How fast it is
These times are from a 4-core virtual machine, for whole runs with the files in its cache and the output thrown away. Each trace without incubation reaches nearly every animal. `python3 test/ranches.py FOLDER` writes the first row's files.

| Records | Report | Time | Memory |
|-|-|-|-|
| 10.8 million stays of 200,000 cattle in 400 files (680 MB), listed animal by animal | The herds, under twelve assumptions | 0.09 s | 60 MB |
| The same | Every chain (65 MB) | 0.10 s | 60 MB |
| The same | The herds, under twelve assumptions with `--incubation` and `--until` | 0.12 s | 65 MB |
| The same | Every chain, under those twelve | 0.5 s | 75 MB |
| The same | Those twelve with `--direct-only`, and their chains | 0.2 s | 65 MB |
| Half of those in one file, in order of date | Every chain | 0.3 s | 210 MB |
| That half in random order | Every chain | 0.5 s | 210 MB |
| A million separate stays that began over ten years and never ended | Every chain | 0.4 s | 165 MB |

Files are read fastest if each animal's rows are together and its tag is in the first column. The index takes about 10 bytes for each week that a paddock is occupied, up to its last arrival, so 200,000 paddocks that are each occupied for five years take over 500 MB.
