# Shared Pasture Contact Tracer

`pasture` finds the cattle that shared ground with a sick animal, directly or through others. It prints the herds to examine first, and then each possible contact with its earliest exposure and the chain that leads to it.

## Running it

    stet build -o tmp/pasture
    tmp/pasture demo/stays.csv --sick A1 --since 2026-03-04 --linger 2

```text
Sick animal: A1, of Alder
Assuming: contagious from 2026-03-04, and lingering for 2 days
4 possible contacts in 2 herds, earliest exposure first.

herd     first exposed  contacts  herd size
Birch    2026-03-08            2          3
Dogwood  2026-03-27            2          2

herd     animal  exposed     chain
Birch    B1      2026-03-08  A1 > B1 (Creek, 2026-03-08)
Birch    B2      2026-03-08  A1 > B2 (Creek, 2026-03-08)
Dogwood  D1      2026-03-27  A1 > B1 (Creek, 2026-03-08) > D1 (Ridge, 2026-03-27)
Dogwood  D2      2026-04-06  A1 > B1 (Creek, 2026-03-08) > D1 (Ridge, 2026-03-27) > D2 (Dogwood home, 2026-04-06)
```

In a chain, `> D1 (Ridge, 2026-03-27)` says where and when D1 was exposed by the animal before it.

| Argument | Meaning |
|-|-|
| `FILE...` | Lists of stays, such as one from each ranch. `-` is standard input. |
| `--sick TAG` | The sick animal. Giving two is refused, so trace each in a run of its own. |
| `--linger DAYS` | How long ground stays contaminated. With 2, a contagious animal that leaves on the 25th exposes one that arrives by the 27th. |
| `--since DATE` | When the sick animal became contagious. The default is the start of its first stay. |
| `--incubation DAYS` | How long a contact takes to become contagious, from its earliest exposure. The default is 0. |
| `--until DATE` | The last day traced, usually the day of the call. It may be given once, and applies to every report. |
| `--herds-only` | Leaves out the contacts and their chains. |
| `--direct-only` | Lists and counts only the contacts that shared ground with the sick animal itself by the last day traced, in every report. |

Repeat `--since`, `--linger` or `--incubation` to get a report for every combination, with the files read only once. Reports go by those options in that order, and by each one's values in the order given.

    tmp/pasture demo/stays.csv --sick A1 --linger 0 --linger 2 --linger 14 --herds-only

The exit code is 0 for a report, even one with no contacts, 1 for a bad record, a file with no stays, a tag that's in two herds at once or an unknown animal, 2 for a wrong argument or a file that can't be read, and 3 if output was lost. A reader that stops early, such as `head`, ends it with 141.

## Incubation, and a last day
Without these two options, every contact passes the disease on from the day that it's exposed, to the end of the records, so a trace may reach nearly every animal.

    tmp/pasture demo/stays.csv --sick A1 --since 2026-03-04 --linger 2 --incubation 7 --until 2026-03-31

```text
Sick animal: A1, of Alder
Traced until: 2026-03-31
Assuming: contagious from 2026-03-04, incubating for 7 days, and lingering for 2 days
3 possible contacts in 2 herds, earliest exposure first.

herd     first exposed  contacts  contagious  herd size
Birch    2026-03-08            2           2          3
Dogwood  2026-03-27            1           0          2

herd     animal  exposed     contagious from  chain
Birch    B1      2026-03-08  2026-03-15       A1 > B1 (Creek, 2026-03-08)
Birch    B2      2026-03-08  2026-03-15       A1 > B2 (Creek, 2026-03-08)
Dogwood  D1      2026-03-27  2026-04-03       A1 > B1 (Creek, 2026-03-08) > D1 (Ridge, 2026-03-27)
```

**Incubation here means the time until an animal is contagious, not until it looks sick. If in doubt, give the shortest,** since one that's too long can miss contacts.

A contact is contagious from that many days after its earliest exposure, wherever it then stands, and only from then does it contaminate ground. A stay that ended before that day contaminates nothing, however long the lingering period. The sick animal doesn't wait. `contagious from` gives the day, or `never` if it would be after 9999-12-31.

`--until` cuts a trace short, and changes nobody's dates or chain. An exposure on that day counts, and a contact that's still incubating is listed. All the records are still read, so a later bad row or clashing tag refuses the run, and an animal that's sold later is listed under its buyer's herd. If the day is before a report's start, the report says so.

With both options, `contagious` counts each herd's contacts that are contagious on or before the last day traced. The sick animal isn't counted.

## Only the direct contacts
The first calls go to the ranches whose cattle shared ground with the sick animal itself.

    tmp/pasture demo/stays.csv --sick A1 --since 2026-03-04 --linger 2 --direct-only

```text
Sick animal: A1, of Alder
Assuming: contagious from 2026-03-04, and lingering for 2 days
2 direct contacts in 1 herd, earliest exposure first.

herd   first exposed  contacts  herd size
Birch  2026-03-08            2          3

herd   animal  exposed     chain
Birch  B1      2026-03-08  A1 > B1 (Creek, 2026-03-08)
Birch  B2      2026-03-08  A1 > B2 (Creek, 2026-03-08)
```

A direct contact was in a paddock while the sick animal was there and contagious, or within the lingering period after such a stay. With `--until`, it must have been there on or before that day. The table has only the herds with one. Their ranking, `first exposed`, `contacts` and `contagious` go by those animals alone, and `herd size` is still the whole herd's.

**The option only leaves contacts out, and changes no contact's dates or chain.** An animal that was exposed through others before it met the sick one is listed with that earlier exposure, so its chain has several links, and may name animals that aren't listed. The meeting itself isn't shown. If it first meets the sick one after `--until`, it's left out, however early it was exposed.

## The files
Each is comma-separated UTF-8, with a header and a row for each stay. Rows and columns may be in any order, and other columns are ignored.

```text
animal,herd,paddock,arrived,left
A1,Alder,Creek,2026-03-02,2026-03-10
B3,Birch,Birch home,2026-02-01,
```

A stay includes both of its dates. Leave `left` blank if the animal is still there. NOTES.md lists what the trace assumes.

Every file, and standard input too, must have a stay under its header, or its ranch would look clear. Empty rows aren't stays. A file with none is refused like a bad row, at the header's first line. Look for a stray quote mark, export it again or leave it out.

A tag, a herd or a paddock must have the same name in every file, and so must the tag given to `--sick`. Matching ignores capitals, and the invisible characters U+00AD, U+200B to U+200F, U+202A to U+202E, U+2060 and U+FEFF. It then takes any run of white space for one space, and ignores it at the ends. A name with nothing left is blank, so its row is bad. Nothing else is matched loosely: "NorthCreek" and "North-Creek" aren't "North Creek", and Turkish "IŞIK" isn't "Işık".

One tag is one animal, so that a sale keeps its chain. The run is refused if any tag has two stays, under different herds, that share two days or more, whether or not the trace would reach it. A stay with no leaving date lasts forever, and one shared day is a hand-over. The message counts those tags and shows up to 20, each with two herds and a shared day. Give the animals different tags, or correct the dates of the sale. Two animals with one tag whose stays never clash are taken for one.

An animal belongs to the herd of its stay that ends last, so a day's loan doesn't take it from its owner. No leaving date means forever. Ties go to the later arrival, and then to the last row read. So where two herds' last stays have the same dates, the order of rows and files decides.

A spreadsheet may save many long tags as one rounded number, such as `8.40003E+14`. So a row is bad if its tag, as it's matched, is one digit, perhaps a point or comma and more digits, then `E+` or `e+`, and digits. Format that column as text, and enter the tags again. `12E4` and `E+14` are good tags, and herds and paddocks aren't checked. Lost zeros can't be seen: `0017` and `17` are two animals.

A cell in quotes may have several lines. But two stray quote marks, such as ditto marks in a column of notes, would make one cell of the rows between them. So a row that runs over several lines, even the header, is bad if its cells together hold at least as many commas as separate the header's columns: with six columns, five or more. A row on one line may hold any number. The rule can miss a swallowed row if it, or the row that swallows it, also has too few cells.

## What's proved and what's tested
The search is proved, from the stays in memory to the answer that's ready to print. Reading the files is proved only in parts, and printing is only tested. The proofs cover every run that finishes. That a search does finish, and never crashes, is only tested.

src/contagion.stet says what a chain of contacts is, and `stet prove --list-claims` lists the claims.

**Proved of the answer,** for any stays, any sick animal and any options:
- The search finds every animal that a chain of contacts reaches by the last day, and no other. It finds each once, with its earliest possible exposure.
- The records bear out every link. Each animal stood on ground that the one before it had contaminated while contagious. So every chain leads back to the sick animal, none runs backward in time, and no contact passes the disease on before its incubation is over.
- `--until` changes no contact's dates. Without `--direct-only`, it keeps just the contacts that are exposed by that day.
- `--direct-only` keeps just the contacts that shared ground with the sick animal itself by the last day traced. If there are any contacts, it keeps at least one. Without the option, all are kept.
- Every animal is counted under the herd of a stay of its own that ends last, and of those, one that began last. Each herd's size counts just those animals.
- The table of herds has just the herds with a contact that's kept, each once. Its `first exposed`, `contacts` and `contagious` are right, and are the same with `--herds-only`. The herds are in order of first exposure, and then of most contacts.
- An earlier start, a longer lingering period or a shorter incubation never loses a contact or delays its exposure.
- The assumptions to trace are all the combinations of `--since`, `--linger` and `--incubation`, and no others. An answer is never paired with the wrong assumption.
- No report is made if a tag has two stays, under different herds, that share two days or more. The check finds every such tag and no other, each once, with two of its herds and a day that they share.

**Proved of single steps:**
- A stay contaminates its paddock from the animal's arrival or its first contagious day, whichever is later, to the end of the lingering period. It contaminates nothing if the animal left before it was contagious. A visitor is exposed on the first contaminated day that it's there, and not at all if there's no such day.
- Looking up a paddock and a day gives only animals that were there on that day, and misses none that the search hasn't already dealt with. A lookup in the table of paddocks and weeks always ends.
- Storing the rows that have been read loses no stay and invents none. Each keeps its tag, herd and paddock, provided that names are matched rightly.
- Once names have been tidied, two are stored as one exactly when they're the same apart from the capitals A to Z.
- The day that's found for the default `--since` is the animal's earliest arrival.
- The shortcut for repeated rows only accepts a row that is, byte for byte, an earlier one with the tag changed to that of the row above.
- The pieces that a long file is read in are joined in order, with no gap or overlap. A piece in which a row's cells are found to be bad is refused.

**Checked on every run:** a file, though not a pipe, is refused if its size or modification time changes while it's read, or if its pieces don't meet or don't reach its end. Indexes and arithmetic that the compiler can't prove safe are checked too, and so is that every stored stay has an animal.

The rest is **only tested**:
- Reading rows: splitting lines, reading dates, deciding which rows are bad, their line numbers, and passing each row from one of the steps above to the next. So it isn't proved that no bad record is skipped and no row vanishes (rules 6 and 7 of NOTES.md). The reader is compared with a plain one, on good and damaged files, and on files with stray quote marks.
- That a rounded tag or a file with no stays refuses the run (rule 6).
- Matching names: tidying their accents, spaces and invisible characters (rule 8), matching them from one file or piece to the next, and finding the sick animal by its tag.
- That the last row read decides an animal's herd, if two herds' last stays have the same dates.
- That a chain has the fewest links, and which of several equally short ones is shown. Both are compared with plain models.
- Reading the options, and the exit codes.
- Printing: that each assumption gets its report, that just the contacts that are kept get a line, and that each line shows the right chain and dates. The same goes for the columns, the wording, and the order of reports, contacts and herds that tie. test/large.py checks every printed chain for about a million stays, and test/full_size.py checks the reports on ten million.

## How it works, and how fast
| In src/ | Job |
|-|-|
| loading, sheet, cells, dates | Read and parse the files on all cores |
| repeats | Recognize a row that differs from an earlier one only in its tag, without parsing it |
| batch, records, groups, legs | Store animals with the same paddock and dates as one group, and an animal's run of stays with its mob as one leg |
| names, keys, slots | Number the tags, herds and paddocks |
| clashes | Find the tags that are in two herds at once |
| index, week_table | List the groups by day, and find them by paddock and week in a hash table |
| sweep, trace, spread | Follow overlapping stays a day at a time, with chains or without |
| direct | Find the animals that shared ground with the sick one |
| herds, report, chains | Rank the herds and print the chains |
| stays, contagion | The rule for one pair of stays, and what a whole trace has to find |
| proofs/ | Each module's lemmas |

To read a module without its proofs, run `stet doc src/sweep.stet --code`.

These times are from a 4-core virtual machine, for whole runs with the files in its cache and the output thrown away. Each trace without incubation reaches nearly every animal. `python3 test/ranches.py FOLDER` writes the first row's files.

| Records | Report | Time | Memory |
|-|-|-|-|
| 10.8 million stays of 200,000 cattle in 400 files (680 MB), listed animal by animal | The herds, under twelve assumptions | 0.09 s | 60 MB |
| The same | Every chain (65 MB) | 0.10 s | 60 MB |
| The same | The herds, under twelve assumptions with `--incubation` and `--until` | 0.12 s | 65 MB |
| The same | Every chain, under those twelve | 0.5 s | 75 MB |
| The same | Those twelve with `--direct-only`, and their chains | 0.2 s | 65 MB |
| Half of those in one file, in order of date | Every chain | 0.3 s | 210 MB |
| That half in random order | Every chain | 0.5 s | 210 MB |
| A million separate stays that began over ten years and never ended | Every chain | 0.4 s | 165 MB |

Files are read fastest if each animal's rows are together and its tag is in the first column. The index takes about 10 bytes for each week that a paddock is occupied, up to its last arrival, so 200,000 paddocks that are each occupied for five years take over 500 MB.
