# Notes

## Open questions
- SPEC.md doesn't say how close an "exact" match has to be. Case and spacing are ignored, but accents and punctuation count, since an index tells "resume" from "résumé" and "C" from "C++". RFC 2229 also allows ignoring punctuation.
- SPEC.md doesn't mention subheadings, so there are none. Write one as a heading of its own, such as "steam engine: patents".

## Rules that must always hold
1. A search gives me every heading that fits my strategy, and no other.
2. I get headings only from the volumes that I chose, each with its own pages and cross-references.
3. A phrase that I quote is one query, and I can look up any heading just as the server listed it.
4. Every command that I send gets one whole answer, in order, however the bytes arrive.
5. No match is 552, an unknown database is 550, an unknown strategy is 551, and bad syntax is 500 or 501.
6. Nothing in a volume's file can break an answer. A file with a mistake is refused, and never served in part.
