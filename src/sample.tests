// The example campaign, for other tests to share.
import ./campaign { Campaign }

pub const source: [u8] = embed "../examples/sundered-coast.json"

pub fn sundered_coast() -> Campaign { campaign.parse(source) }

test "the example is a valid campaign" { expect sundered_coast().calendar.year_length() == 361 }
