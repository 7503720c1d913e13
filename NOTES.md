# Notes

## Open questions
1. May a subheading's full name leave out a space that its parent ends with? The heading "coal", followed by a space and U+200B, is shown with both. If its subheading's full name kept that space, "coal: prices" wouldn't find it, which would break rule 12. So the full name keeps the U+200B and drops the space.

## Rules that must always hold
1. In the volumes searched, whatever fits my search is either listed, or is under exactly one thing that's listed. Nothing is listed that doesn't fit.
2. I get headings only from the volumes that I chose, each with its own pages and cross-references.
3. A phrase that I quote is one query, and I can look up any full name just as the server listed it.
4. Every command that I send gets one whole answer, in order, however the bytes arrive.
5. No match is 552, an unknown database is 550, an unknown strategy is 551, and bad syntax is 500 or 501.
6. Nothing in a volume's file can break an answer. A file with a mistake is refused, and never served in part.
7. If I never keep the server waiting for ten minutes, and I read at 1 KB a second or more when I do read, I get every answer whole and in order. This counts only reading that the server can see.
8. Where the server adds braces, they hold one whole cross-reference, just as I wrote it.
9. Each page, cross-reference and subheading is shown once in a definition, under just what I wrote it under, in my order.
10. Each volume's matches come in the order of an index, however I arranged its file, apart from ties. Inside a definition, subheadings stay in my order.
11. If the server greets me with 220, I never lose an answer because it let in more clients than it has memory for.
12. Typing ’ for ', or adding U+00AD, U+200B, U+2060 or U+FEFF, in a name or a query, never changes whether the name fits.
13. Names are shown just as I wrote them.

## Other rules
- Case is folded by Unicode's full rules, so "STRASSE" finds "Straße". An accented letter may be typed as one character or two.
- Accents and punctuation count in `exact` and `prefix`, so "resume" doesn't find "résumé". But ’ is read as ', in names and in queries. Only ' and " quote a parameter.
- Every search, and filing, treats those four invisible characters as if they had never been typed. Other invisible characters count. A heading or subheading with nothing but those four and spaces is a mistake, but a title, locator or cross-reference isn't.
- The four still count toward the size of a value or a line, and in the name of a command, database or strategy.
- A prefix is compared by the characters of its folded form, so "e" doesn't find "école", and "i" finds "İzmir".
- A space at the end of a prefix counts, so "new " finds "New York" and not "Newton". An empty prefix lists every heading, and so no subheading.
- Full names that differ only in case, in spacing or in ’ for ', such as "Bath" and "bath", are separate entries, each with its own subheadings, and a search finds both.
- The very same full name twice in one file is a mistake, at the line of the second. Names are the very same if they differ only in how their letters are composed, or in the four invisible characters. A space that would be trimmed but for one of those makes no difference either, so a subheading that begins with one takes its full name both with and without that space.
- Results come volume by volume. MATCH, by any strategy, and DEFINE file each volume's word by word. Two headings, or two subheadings of one parent, are compared by the words of their own text, as `words` finds them once ' and ’ are dropped. The first word that differs decides, by code point, and a word or a text that runs out comes first.
- Texts with the same words go by the code point order of their folded full names, and then by the file's order.
- All that's under an entry is filed straight after it, whether or not it's listed, and even if the next entry ties with it. A heading with a colon in it is filed as any other.
- Apostrophes are dropped only for filing, so in `words`, "brien" finds "O'Brien" and "obrien" doesn't.
- A `subheading:` belongs to the latest heading, and a `subsubheading:` to that heading's latest `subheading:`. One with nothing to belong to is a mistake. Pages and cross-references belong to the nearest of the three above them.
- A subheading's full name is its parent's, a colon, a space and its own text, and has 300 characters at most. A heading with a colon in it, such as "steam engine: patents", is under nothing.
- DEFINE and MATCH go by full names. A definition ends with its subheadings, and MATCH leaves out a subheading if something that it's under fits too.
- In `words`, each word of the query has to begin some word of the full name, in any order, and two may begin the same one. A word is a run of letters, marks and numbers, once case is folded and the marks U+0300 to U+036F are dropped. A query with no word finds nothing.
- In `words` and in filing, a letter is put back together once its accents are dropped, so "か" doesn't find "がく", and "하" doesn't find "한국". Case is folded first, so Greek's iota subscript is the letter ι: "ωιδη" finds "ᾠδή", and "ωδη" doesn't.
- SHOW INFO counts headings, and then subheadings of both kinds together, if there are any.
- A heading or subheading may have no pages or cross-references. Locators are free text, and a cross-reference needn't name a heading that's loaded.
- A definition wraps its locators at 72 characters, margin included, and they go on under the first locator.
- The names of commands, databases and strategies may be in any case, and the last two may be quoted.
- A command's syntax is judged first, then its database, and then its strategy.
- A blank line gets 500. So does a line of over 6144 bytes, which is dropped whole. An unclosed quote, as in `DEFINE * O'Brien`, gets 501, and so does a parameter with bad UTF-8, or with an ASCII control character that has no backslash before it. The connection stays open.
- A control character after a backslash is accepted, and is never sent back.
- The server doesn't hang up on a web browser. Each line of an HTTP request gets its code.
- AUTH, SASLAUTH, SASLRESP and OPTION get 502. `SHOW INFO *` and `SHOW INFO !` get 550.
- A line may end in LF alone. One that has no ending when the client closes isn't answered.
- A client may send 16 MiB of commands before it reads any reply. That's a 256th of the memory limit if the limit is under 4 GiB, and less if the server is short of memory. It's 64 KiB if the volumes take over half of the limit. After that, the server reads more only as the client reads.
- A client that has quit, or closed its sending side, keeps its place until it has its replies, with the same ten minutes to read on. Whatever it sends after QUIT is ignored.
- If a stalled client asks for more, and those replies fill the server's socket, its ten minutes start again from then. That happens only once until it reads on.
- A client that's dropped with a reply unread gets a reset, and no message. A full server says 420, and one that's stopping says 421.
- The server works out how many clients to let in just once, after loading, by the rule in README.md. It lets in fewer if it's short of file descriptors.
- When the server is full, a client that hasn't finished its first command in five seconds may be told 420 and give way to a new one. In a flood, that can happen sooner.
- A server that's stopping spends up to about 3.4 seconds on the commands that have arrived. It's gone in four, even if that leaves some unanswered or cuts a reply short.
- The server exits with 2 for a bad option, and with 1 if it can't load a file, has no room for a client, or can't listen.
