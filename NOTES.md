# Notes

## Open questions
There are none.

## Rules that must always hold
1. In the volumes that I chose, whatever fits my search is either listed, or is under exactly one thing that's listed. Nothing else is listed.
2. A phrase that I quote is one query, and I can look up any full name just as the server listed it.
3. Once I'm greeted with 220, every command that I send gets one whole answer, in order, however the bytes arrive, and I never lose one because the server let in more clients than it has memory for. For my part, I mustn't keep it waiting for ten minutes, and when I do read, it has to see me read at 1 KB a second or more.
4. No match is 552, an unknown database is 550, an unknown strategy is 551, and bad syntax is 500 or 501.
5. Nothing in a volume's file can break an answer. A file with a mistake is refused, and never served in part.
6. Where the server adds braces, they hold one whole cross-reference, just as I wrote it.
7. A definition shows each page, cross-reference and subheading once, under just what I wrote it under, in my order. But each volume's matches come in the order of an index, however I arranged its file, apart from ties.
8. Typing ’ for ', or adding U+00AD, U+200B, U+2060 or U+FEFF, in a name or a query, never changes whether the name fits.
9. Names are shown just as I wrote them, except that a subheading's full name leaves out the spaces at its parent's end.

## Other rules
These are the ones that neither SPEC.md nor README.md gives.

### Searches
- Case is folded by Unicode's full rules, so "STRASSE" finds "Straße". An accented letter may be typed as one character or two.
- A prefix is compared by the characters of its folded form, so "e" doesn't find "école", and "i" finds "İzmir".
- A space at the end of a prefix counts, so "new " finds "New York" and not "Newton". An empty prefix lists every heading, and so no subheading.
- In `words` and in filing, a letter is put back together once its accents are dropped, so "か" doesn't find "がく", and "하" doesn't find "한국". Case is folded first, so Greek's iota subscript is the letter ι: "ωιδη" finds "ᾠδή", and "ωδη" doesn't.

### Files and definitions
- Full names that differ only in case, in spacing or in ’ for ', such as "Bath" and "bath", are separate entries, each with its own subheadings, and a search finds both.
- A space that would be trimmed but for an invisible character doesn't make a name different, so "coal" and "coal" followed by a space and U+200B are the very same name. A subheading that begins with such a space takes its full name both with and without it. A repeat is reported at the line of the second.
- The four invisible characters are ignored only in headings, subheadings and queries. They count toward the size of a value or a line, and in the name of a command, database or strategy. A title, locator or cross-reference may have nothing else.
- Locators are free text, and a cross-reference needn't name a heading that's loaded.
- A definition wraps its locators at 72 characters, margin included, and they go on under the first locator.
- SHOW INFO counts headings, and then subheadings of both kinds together, if there are any.

### Commands
- The names of commands, databases and strategies may be in any case, and the last two may be quoted. Only ' and " quote a parameter.
- Syntax is judged before the database and the strategy, and bad syntax leaves the connection open. A blank line gets 500, and so does each line of a web browser's request. An unclosed quote, as in `DEFINE * O'Brien`, gets 501, and so does a parameter with bad UTF-8.
- An ASCII control character in a parameter gets 501, unless it has a backslash before it. Then it's accepted, and is never sent back.
- AUTH, SASLAUTH, SASLRESP and OPTION get 502. `SHOW INFO *` and `SHOW INFO !` get 550.
- A line may end in LF alone. One that has no ending when the client closes isn't answered.

### Connections
- A client may send 16 MiB of commands before it reads any reply. That's a 256th of the memory limit if the limit is under 4 GiB, and less if the server is short of memory. It's 64 KiB if the volumes take over half of the limit. After that, the server reads more only as the client reads.
- A client that has quit, or closed its sending side, keeps its place until it has its replies, with the same ten minutes to read on.
- If a stalled client asks for more, and those replies fill the server's socket, its ten minutes start again from then. That happens only once until it reads on. A client that's dropped with a reply unread gets a reset, and no message.
- The server works out how many clients to let in just once, after loading. It lets in fewer if it's short of file descriptors.
- A client that a full server drops for a newcomer is told 420. In a flood, that can happen before its five seconds are up.
- A stopping server spends up to about 3.4 seconds on the commands that have arrived, and then says 421. Its four seconds may cut a reply short.
- The server exits with 2 for a bad option, and with 1 if it can't load a file or can't listen.
