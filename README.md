# Shared Pasture Contact Tracer

`pasture` finds the cattle that shared ground with a sick animal, directly or through others. It prints the herds to examine first, and then each possible contact with its earliest exposure and the chain that leads to it.

## Running it

    stet build -o tmp/pasture
    tmp/pasture demo/stays.csv --sick A1 --since 2026-03-04 --linger 2

```text
Sick animal: A1, of Alder
Assuming: contagious from 2026-03-04, and lingering for 2 days
4 possible contacts in 2 herds, earliest exposure first.

herd     first exposed  contacts  herd size
Birch    2026-03-08            2          3
Dogwood  2026-03-27            2          2

herd     animal  exposed     chain
Birch    B1      2026-03-08  A1 > B1 (Creek, 2026-03-08)
Birch    B2      2026-03-08  A1 > B2 (Creek, 2026-03-08)
Dogwood  D1      2026-03-27  A1 > B1 (Creek, 2026-03-08) > D1 (Ridge, 2026-03-27)
Dogwood  D2      2026-04-06  A1 > B1 (Creek, 2026-03-08) > D1 (Ridge, 2026-03-27) > D2 (Dogwood home, 2026-04-06)
```

In a chain, `> D1 (Ridge, 2026-03-27)` says where and when D1 was exposed by the animal before it.

| Argument | Meaning |
|-|-|
| `FILE...` | Lists of stays, such as one from each ranch. `-` is standard input. |
| `--sick TAG` | The sick animal. Giving two is refused, so trace each in a run of its own. |
| `--linger DAYS` | How long ground stays contaminated. With 2, a contagious animal that leaves on the 25th exposes one that arrives by the 27th. |
| `--since DATE` | When the sick animal became contagious. The default is the start of its first stay. |
| `--incubation DAYS` | How long a contact takes to become contagious, from its earliest exposure. The default is 0. |
| `--until DATE` | The last day traced, usually the day of the call. It may be given once, and applies to every report. |
| `--herds-only` | Leaves out the contacts and their chains. |
| `--direct-only` | Lists and counts only the contacts that shared ground with the sick animal itself, in every report. |

Repeat `--since`, `--linger` or `--incubation` to get a report for every combination, with the files read only once. Reports go by those options in that order, and by each one's values in the order given.

    tmp/pasture demo/stays.csv --sick A1 --linger 0 --linger 2 --linger 14 --herds-only

The exit code is 0 for a report, even one with no contacts, 1 for a bad record, a tag that's in two herds at once or an unknown animal, 2 for a wrong argument or a file that can't be read, and 3 if output was lost. A reader that stops early, such as `head`, ends it with 141.

## Incubation, and a last day
Without these two options, every contact passes the disease on from the day that it's exposed, to the end of the records, so a trace may reach nearly every animal.

    tmp/pasture demo/stays.csv --sick A1 --since 2026-03-04 --linger 2 --incubation 7 --until 2026-03-31

```text
Sick animal: A1, of Alder
Traced until: 2026-03-31
Assuming: contagious from 2026-03-04, incubating for 7 days, and lingering for 2 days
3 possible contacts in 2 herds, earliest exposure first.

herd     first exposed  contacts  contagious  herd size
Birch    2026-03-08            2           2          3
Dogwood  2026-03-27            1           0          2

herd     animal  exposed     contagious from  chain
Birch    B1      2026-03-08  2026-03-15       A1 > B1 (Creek, 2026-03-08)
Birch    B2      2026-03-08  2026-03-15       A1 > B2 (Creek, 2026-03-08)
Dogwood  D1      2026-03-27  2026-04-03       A1 > B1 (Creek, 2026-03-08) > D1 (Ridge, 2026-03-27)
```

**Incubation here means the time until an animal is contagious, not until it looks sick. If in doubt, give the shortest,** since one that's too long can miss contacts.

A contact is contagious from that many days after its earliest exposure, wherever it then stands, and only from then does it contaminate ground. A stay that ended before that day contaminates nothing, however long the lingering period. The sick animal doesn't wait. `contagious from` gives the day, or `never` if it would be after 9999-12-31.

`--until` only cuts a trace short. An exposure on that day counts, and a contact that's still incubating is listed. All the records are still read, so a later bad row or clashing tag refuses the run, and an animal that's sold later is listed under its latest herd. If the day is before a report's start, the report says so.

With both options, `contagious` counts each herd's contacts that are contagious on or before the last day traced. The sick animal isn't counted.

## Only the direct contacts
The first calls go to the ranches whose cattle shared ground with the sick animal itself.

    tmp/pasture demo/stays.csv --sick A1 --since 2026-03-04 --linger 2 --direct-only

```text
Sick animal: A1, of Alder
Assuming: contagious from 2026-03-04, and lingering for 2 days
2 direct contacts in 1 herd, earliest exposure first.

herd   first exposed  contacts  herd size
Birch  2026-03-08            2          3

herd   animal  exposed     chain
Birch  B1      2026-03-08  A1 > B1 (Creek, 2026-03-08)
Birch  B2      2026-03-08  A1 > B2 (Creek, 2026-03-08)
```

A direct contact was in a paddock while the sick animal was there and contagious, or within the lingering period after such a stay. The table has only the herds with one. Their ranking, `first exposed`, `contacts` and `contagious` go by those animals alone, and `herd size` is still the whole herd's.

**The option only leaves contacts out, and changes no contact's dates or chain.** An animal that was exposed through others before it met the sick one is listed with that earlier exposure, so its chain has several links, and may name animals that aren't listed. And since `--until` only cuts a trace short, such an animal is listed if it was exposed by that day, even if the records have it meet the sick one later.

## The files
Each is comma-separated UTF-8, with a header and a row for each stay. Rows and columns may be in any order, and other columns are ignored.

```text
animal,herd,paddock,arrived,left
A1,Alder,Creek,2026-03-02,2026-03-10
B3,Birch,Birch home,2026-02-01,
```

A stay includes both of its dates. Leave `left` blank if the animal is still there. NOTES.md lists what the trace assumes.

A tag, a herd or a paddock must have the same name in every file, and so must the tag given to `--sick`. Matching ignores capitals, and the invisible characters U+00AD, U+200B to U+200F, U+202A to U+202E, U+2060 and U+FEFF. It then takes any run of white space for one space, and ignores it at the ends. A name with nothing left is blank, so its row is bad. Nothing else is matched loosely: "NorthCreek" and "North-Creek" aren't "North Creek", and Turkish "IŞIK" isn't "Işık".

One tag is one animal, so that a sale keeps its chain. The run is refused if any tag has two stays, under different herds, that share two days or more, whether or not the trace would reach it. A stay with no leaving date lasts forever, and one shared day is a hand-over. The message counts those tags and shows up to 20, each with two herds and a shared day. Give the animals different tags, or correct the dates of the sale. Two animals with one tag whose stays never clash are taken for one.

A cell in quotes may have several lines. But two stray quote marks, such as ditto marks in a column of notes, would make one cell of the rows between them. So a row that runs over several lines, even the header, is bad if its cells together hold at least as many commas as separate the header's columns: with six columns, five or more. A row on one line may hold any number. The rule can miss a swallowed row if it, or the row that swallows it, also has too few cells.

## What's proved and what's tested
The proofs of a whole trace start at the stored stays, and stop at the answer that's handed to the printer. Reading and storing the stays is proved in parts, and the steps between those are only tested. They cover every run that finishes. That a search finishes, and never panics, is only tested. src/contagion.stet says what a chain is, and the searches are proved against that. `stet prove --list-claims` lists the claims.

**Proved of a whole trace,** for any stored stays, sick animal, starting day, lingering period, incubation and last day, with or without `--direct-only`:
- The search with chains finds just the animals that some chain of contacts reaches by the last day. It has each once, with its earliest possible exposure.
- Each link that it finds happened. The source was exposed first, was contagious by that day, and had contaminated the paddock where the animal stood by a stay that hadn't ended before it was contagious. So every chain leads back to the sick animal, none runs backward, and no contact passes the disease on before its incubation is over.
- With a last day, it finds just the contacts that it would otherwise find by that day, with the same dates.
- With `--direct-only`, it marks for listing just the contacts that shared ground with the sick animal itself, and there's at least one if there are any contacts. Without it, it marks them all.
- Both searches give just the herds that have marked contacts, each once, with those contacts' first exposure, their true number, and how many of them are contagious by the last day. So they agree on all of those. The herds are in order of first exposure, and then of most contacts.
- An earlier start, a longer lingering period or a shorter incubation never loses or delays a contact. So `--herds-only` is right when it takes its counts from another assumption.
- The assumptions that are listed for tracing are just the combinations of the starting days, lingering periods and incubations, with none left out.
- Only an answer that's proved right for an assumption can be passed to the printer with it.
- No answer can be passed to the printer if an animal has two stays, under different herds, that share two days or more. The search for those finds just such animals, each once, with two such herds and a day that their stays share.

**Proved of the parts:**
- A stay contaminates its paddock on exactly the days from the animal's arrival or its first contagious day, whichever is later, until the lingering period after it leaves, and not at all if it left before it was contagious. A visitor is exposed on the first of those days that it's there, and not at all if there's no such day.
- The index finds just the groups that are in a paddock on a day, apart from those that an earlier search has passed. Its table of paddocks and weeks always has a free slot, so a lookup ends.
- A batch keeps just the stays that it's given, each under its own tag, herd and paddock. Joining batches gives groups and legs with just those stays, under the numbers that the table of names gave.
- An animal's first arrival, which is the default start, is the earliest among its stays.
- The table of names gives two keys the same number only if they're the same apart from ASCII capitals, and never gives one key two numbers.
- A row is only accepted by comparison if it is, byte for byte, a row that was learned for that group and herd, with the tag of the row before it.
- An input's parts are planned with no gap, and rows are only added if they start where the last ones ended, as the batch that came with them. If the full parser refuses a row's cells, reading that part fails, and the loader passes on any such failure that it meets.

**Checked on every run:** that a file's size and modification time stay the same while it's read, that each part of a long file starts where the one before it ended, and that the last reaches the file's end, or else the file is refused. So are the indexes and arithmetic that the compiler can't prove safe, and that every group has a member.

The rest is **only tested**:
- Reading rows, and so rules 6 and 7 of NOTES.md as a whole: splitting lines, reading dates, which rows are bad, their line numbers, where in the file a part's rows lie, and handing each row to a batch and each batch to the loader. That includes that a good row with another good row's tag is good too, and that it's given the right stay. The parser is compared with a plain one that uses the CSV and date libraries, on good and damaged files that are cut in many places. Files with stray quote marks in any lines and columns have to be refused or keep every row.
- Turning a name into its key, as with accents, spaces and invisible characters (rule 8), keeping the same tables of names from one batch to the next, and finding the sick animal by its tag.
- Which herd an animal that has changed hands is listed under. The proofs take that as given.
- That a chain has the fewest links, and which of several equally short ones is shown. Both are compared with plain models, as are both searches.
- Reading the arguments, the exit codes, and printing: that each assumption gets a report, the order of the reports, their columns, their wording and that of a refusal, that just the marked contacts get a line, the order of the contacts and of herds that tie, and that each line shows the chain that was found and the day that its animal is contagious from. The lines are compared with a plain version's, test/large.py checks every printed chain for about a million stays, with and without incubation, and with `--direct-only`, and test/full_size.py pins both reports on ten million, and compares their herds under incubation and `--direct-only`.

## How it works, and how fast
| In src/ | Job |
|-|-|
| loading, sheet, cells, dates | Read and parse the files on all cores |
| repeats | Recognize a row that differs from an earlier one only in its tag, without parsing it |
| batch, records, groups, legs | Store animals with the same paddock and dates as one group, and an animal's run of stays with its mob as one leg |
| names, keys, slots | Number the tags, herds and paddocks |
| clashes | Find the tags that are in two herds at once |
| index, week_table | List the groups by day, and find them by paddock and week in a hash table |
| sweep, trace, spread | Follow overlapping stays a day at a time, with chains or without |
| direct | Find the animals that shared ground with the sick one |
| herds, report, chains | Rank the herds and print the chains |
| stays, contagion | The rule for one pair of stays, and what a whole trace has to find |
| proofs/ | Each module's lemmas |

To read a module without its proofs, run `stet doc src/sweep.stet --code`.

These times are from a 4-core virtual machine, for whole runs with the files in its cache and the output thrown away. Each trace without incubation reaches nearly every animal. `python3 test/ranches.py FOLDER` writes the first row's files.

| Records | Report | Time | Memory |
|-|-|-|-|
| 10.8 million stays of 200,000 cattle in 400 files (680 MB), listed animal by animal | The herds, under twelve assumptions | 0.09 s | 60 MB |
| The same | Every chain (65 MB) | 0.10 s | 60 MB |
| The same | The herds, under twelve assumptions with `--incubation` and `--until` | 0.12 s | 65 MB |
| The same | Every chain, under those twelve | 0.5 s | 75 MB |
| The same | Those twelve with `--direct-only`, and their chains | 0.2 s | 65 MB |
| Half of those in one file, in order of date | Every chain | 0.3 s | 210 MB |
| That half in random order | Every chain | 0.5 s | 210 MB |
| A million separate stays that began over ten years and never ended | Every chain | 0.4 s | 165 MB |

Files are read fastest if each animal's rows are together and its tag is in the first column. The index takes about 10 bytes for each week that a paddock is occupied, up to its last arrival, so 200,000 paddocks that are each occupied for five years take over 500 MB.
