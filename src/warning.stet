// The one warning, which both recovery and a survey give.

// A last commit that went bad can't be told from one that a power cut tore, so both are dropped.
pub fn unreadable_spares(count: Int) {
  // The message has no comma in its number, and `with_noun` would print "16,064 spares".
  noun = if count == 1 { "spare" } else { "spares" }
  Log.line("floppy: {count} {noun} can't be read, so the latest changes may be missing")
}
