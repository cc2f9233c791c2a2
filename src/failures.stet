// The program's own failures. Each holds a message for the user.

// The input or the request is wrong, and nothing was changed.
pub data Refused { message: Text }

// A file of the site isn't as this program left it.
pub data Damaged { message: Text }
