// How the setter is told that something is wrong.
import system

// A problem with a list or an answer, in the words that the setter sees.
pub type BadInput { pub message: Text }

pub fn complain(message: Str) { Log.line("wordplay: {system.unquoted_line(message)}") }
