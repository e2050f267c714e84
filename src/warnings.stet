// Tells the administrator of a problem that doesn't stop the command.
import io

pub fn warn(problem: Str) { io.print_error("docket: warning: {problem}") }
