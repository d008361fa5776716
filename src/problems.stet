// Why a command stopped, apart from the system's own errors. Each holds words for the user.
pub type Problem =
  | refused(Text)   // The request or its input is wrong.
  | damaged(Text)   // The store doesn't hold what was written to it.
  | replaced(Text)  // The store that the command began with isn't there any more.
