// Helpers that the tests of several modules share.
import ./campaign

// Returns why a campaign is refused, or else "accepted".
pub fn refusal(source: [u8]) -> Text {
  _ = campaign.parse(source) catch e { return "{e}" }
  "accepted"
}

// Returns a line with one space between its words, and none at its ends.
pub fn unpadded(line: Str) -> Text { line.words().list().join(" ") }
