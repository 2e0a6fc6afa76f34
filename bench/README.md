# Measurements
To measure the package on your own lists, put a phrase or a message on each line of three files, and
run `stet build bench/main.stet -o tmp/bench && tmp/bench BLOCKED PERMITTED MESSAGES`.

The numbers here and in README.md's table were measured that way on four cores of a shared AMD EPYC,
whose times vary by a quarter or more. The phrases and messages came from software translations in
many languages, and a tenth of the phrases were permitted.

- On one core, compiling the list of a million phrases takes 0.6 s. That run peaked at 135 MB, with
  the benchmark's own copy of the lists and messages.
- With the four placements evenly mixed, lists like these took up to 6% more bytes and a fifth
  longer to review. The larger took a third longer to compile, and 32 MB more at its peak.
- Occurrences in the wrong place take no memory. At each character, a placement takes at most one
  step to pass over them for every 64 characters of the longest phrase. With 5,000 phrases in the
  wrong place at every character, a review took about 250 ns a character. With 1,000 phrases of up
  to 64,000 characters, chosen to need a step each, it took 2,100 ns.
- No part of a message is walked more than twice, however many exceptions nearly match it. A message
  made wholly of exceptions that have word breaks takes two or three times as long as with one walk.
  With a list of 260 million states, it took 700 ns a character.
- A review takes about 30 bytes for each byte of the message, or several times that for a character
  such as ﷺ, which folds to 18. A stretch that is walked again takes about 20 more. An excused
  occurrence takes nothing for itself. Any other takes a span of 16 bytes for each placement that
  fits, and room to sort it.
- Starring out takes about one review for a clean message, two for most flagged ones, and one more
  for each round of phrases that the stars uncover. It keeps at most one span for each folded
  character. A million a's took under 0.1 s, with 3 or 5,000 runs of them blocked, and a million
  characters in which each phrase uncovers the next took about 0.1 s. The slowest found took 3.3 s
  with the phrases of 64,000 characters above, and 5 s and 600 MB with nearly a million excused ﷺ
  and a blocked phrase that has stars.
- If a phrase has over 1,000 characters, or most have over 200, the states are numbered on one core
  (matcher/trie.stet). A million phrases then take about 1.6 s and 265 MB.
- Random strings are reviewed two or three times as slowly as words, since their transitions are
  kept in a form that stays small.

A list at the limit of 2^31 characters was run by hand on an earlier version: its 2 billion states
took five minutes and 13 GB to compile, and gave the right spans for 2,000 messages. One of 340
million states with mixed placements took ten seconds and 4.5 GB, and gave the right number of spans
for 4,000.
