// The program's own failures. Each holds a message for the user.
import io

// The input or the request is wrong, and nothing was changed.
pub data Refused { message: Text }

// A file of the site isn't as this program left it.
pub data Damaged { message: Text }

// The site is damaged or a call on its files failed, which a user is told in the same way.
pub data Broken { message: Text }

// Runs `work`, and fails with Broken if it meets either of those.
pub inline fn or_broken<T, E>(work: fn() -> T fails Damaged | io.Error | E) -> T fails Broken | E {
  work() catch failure {
    match failure {
      Damaged(e) => fail Broken { message: e.message }
      io.Error(e) => fail Broken { message: e.unquoted() }
      else => fail failure
    }
  }
}
