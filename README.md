# Index Heading Lookup Server

A DICT server (RFC 2229) that shows indexers how each volume of a work handled a subject. Each volume's file is one database. Each heading is a word, whose definition has its pages and cross-references.

## Running it
Build it with `stet build`, and give it an address and a file for each volume:

    tmp/main --listen 127.0.0.1:2628 sample/vol1.txt sample/vol2.txt

Anyone who can reach that address can read every volume. Ask it with any DICT client, such as curl:

    curl 'dict://127.0.0.1:2628/d:steam%20engine:*'
    curl 'dict://127.0.0.1:2628/m:steam:vol2:prefix'

| Command | What it gives |
|-|-|
| `DEFINE vol1 "steam engine"` | the heading's pages and cross-references |
| `MATCH vol1 prefix steam` | the headings that fit, by the strategy `exact` or `prefix`. `.` means `prefix` |
| `SHOW DB`, `SHOW STRAT` | the volumes, or the strategies |
| `SHOW INFO vol1`, `SHOW SERVER`, `STATUS`, `HELP` | a description |
| `CLIENT text`, `QUIT` | an acknowledgment, or a goodbye |

In a search, the database `*` is every volume, and `!` is the first that has a match, in the order of the files. Searches ignore case and extra spaces, but not accents or punctuation. There's no authentication and no MIME option.

## A volume's file
    # A comment.
    volume: vol1
    title: The Age of Steam, Volume I: Mines

    heading: steam engine
      pages: xii, 25-40, 203n
      see also: Watt, James

    heading: engines
      see: steam engine

The file is UTF-8, and begins with `volume:` and `title:`. Headings may come in any order, each with any number of `pages:`, `see:` and `see also:` lines. Commas separate the locators in `pages:`, and each cross-reference has a line of its own. Indenting is optional.

A volume's name has up to 64 ASCII letters, digits, `-`, `_` and `.`. A title has up to 150 characters, and a heading, locator or cross-reference up to 300, so that replies fit the protocol's lines.

The files are read once, at the start. If one has a mistake, the server names the line and doesn't start.

## What's proved, and what's tested
Proved, for any volumes and any query:
- A search selects every heading that fits the strategy in the chosen volumes, and no other. That's given the forms in which headings and queries are compared. Making those forms, by folding case and spaces, is only tested.
- Sorting a volume loses and repeats no heading, and no two volumes share a name.
- Once a DEFINE or MATCH has been parsed, the code chosen for it is 550 just when the database is unknown, else 551 just when the strategy is, and else 552 just when nothing fits.
- A line that the parser refuses as an unknown command is given 500, and one that it refuses for its parameters 501.

Only tested:
- Parsing commands and quoted phrases, and reading the files.
- Writing out what a search selected. MATCH is also compared with a plain model, on generated volumes.
- That commands sent together are answered whole and in order. The tests cut a batch at every byte, and send 16 MB at once to the built server, with 500,000 headings loaded.
