# wordscreen
Screens messages against a huge list of blocked phrases and their innocent exceptions, with a
succinct Aho-Corasick automaton.
