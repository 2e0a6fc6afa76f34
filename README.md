# wordscreen
Screens a guestbook's messages against a huge list of blocked phrases and their innocent exceptions,
in any language. It finds them all in one pass, and returns the spans that staff should review. The
phrases are held in a succinct Aho-Corasick automaton, of about four bytes a state. It uses no
files, clock or network. Compiling uses every core, and reviewing uses only the caller's.

Add it to your program with `stet add DIR museum/wordscreen`, where DIR is this folder.

```stet
import museum/wordscreen

fn main() {
  screen = wordscreen.compile(["rat", "дурак"], ["pirate"])
  message = "A pirate, a R A T and a ДУРАК"
  for span in screen.review(message) {
    Console.print("{span.start}..{span.end}: {message[span.start..span.end]}")
  }
}
```
```text
12..17: R A T
24..34: ДУРАК
```

demo/main.stet is a longer example. To build and run it: `stet build demo/main.stet -o tmp/demo && tmp/demo`.

| Call | What it does |
|-|-|
| `compile(blocked, permitted)` | Makes a `Screen`. For a file with a phrase on each line, pass `text.lines()`. It fails if a phrase is blank, saying which, or if there are over 2^31 - 2 characters in all. |
| `compile(blocked, permitted, :collapsed)` | The same, but keeps words apart (see below). |
| `screen.review(message)` | Returns a span of the message's bytes for each blocked occurrence that isn't excused. Spans may overlap, and are ordered by start and then by end. |
| `screen.state_count()`, `screen.size_in_bytes()` | Say how large the automaton is. |

## What matches
- A phrase matches anywhere, even inside a word. It's excused only if a single permitted phrase
  covers that whole occurrence.
- Case is ignored, so ß matches SS. So are invisible characters, and styled forms such as ＢＡＤ or 𝐛𝐚𝐝.
- Spacing is ignored in both lists. So "rat" is found in "r a t" and in "for a time", and permitting
  "pirate" also excuses "pi rate". With `:collapsed`, any run of spacing counts as one space
  instead, and none of those three happens.
- Accents, punctuation and look-alikes count: "rat" doesn't match "rát", "r.a.t" or "r4t". List the
  spellings that you want found. It makes no difference whether an accent was typed separately.

## How it works
States are numbered in the order of their reversed text, which implies the links between them.

| To find | It uses | In |
|-|-|-|
| The states' order | A sort of the phrases' prefixes, read backward | matcher/prefixes.stet |
| Where an edge leads | A bit count, in a block of 16 states that has the count before it | matcher/edges.stet |
| A state's fallback | The enclosing pair of parentheses, with a sample for those in earlier blocks | succinct/parens.stet |
| The phrases that end at a state | One bit, and a shared chain of lengths | matcher/reports.stet |

A large automaton mostly waits for memory, so a message is walked in several lanes that take turns.

These were measured with bench/main.stet on four cores of a shared 2.1 GHz Xeon, whose times vary by
a quarter. The phrases and messages came from software translations in many languages.

| Phrases | Their text | States | Size | A state | Compiling | Reviewing |
|-|-|-|-|-|-|-|
| 10,000 | 0.2 MB | 105,000 | 0.6 MB | 5.3 bytes | 0.01 s | 45 ns a character |
| 1,000,000 | 22 MB | 6,900,000 | 26 MB | 3.7 bytes | 0.3 s | 95 ns a character |

- On one core, compiling the larger list takes 1 s. That run peaked at 130 MB, of which 55 MB was
  the benchmark's own copy of the lists and messages.
- The huge lists that were tried took from 3.7 to 4.4 bytes a state. A small one takes more for
  each, since it may spend a megabyte on speed, and the tables for its alphabet take tens of kilobytes.
- If a phrase has over 1,000 characters, or most have over 200, the states are numbered on one core
  (matcher/trie.stet). A million phrases then take about 1.6 s and 265 MB.
- Random strings are reviewed two or three times as slowly as words, since their edges are kept in
  a form that stays small.

## What's proved, and what's tested
**Proved:** of the occurrences that the automaton reports, a blocked one is dropped exactly when a
single permitted one covers all of it. So one with any character outside every permitted occurrence
is always kept. The proof needs the occurrences in order, which is checked on every call.

**Only tested:** everything else, which includes finding the occurrences, folding the text, pointing
spans back at it, the size, and that no message causes a panic or a stall. Each succinct structure is
compared with a plain version, the sort of prefixes with a trie, folding's shortcuts with its plain
rule, and the whole package with a model of the spec. Every character is folded in each of its
cases. test/large.stet runs a million phrases, and hostile messages of a million characters. An
index or a sum that isn't proved safe is checked at run time.
