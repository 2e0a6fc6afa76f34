// Screens messages against a huge list of blocked phrases and their innocent exceptions.

pub module
