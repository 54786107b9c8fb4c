// Chooses the regions and the journey that the user named.
import ./campaign { Campaign }
import ./journey { Journey }

pub type Kind = region | journey

// `known` lists the campaign's own names of that kind.
pub data UnknownName { kind: Kind, name: Text, known: List<Text> }

pub UnknownName is Shown {
  fn text(self) -> Text {
    known = if @known.is_empty() { "none" } else { @known.join(", ") }
    "no {@kind.name} is named {@name}. The campaign has {known}"
  }
}

// Returns the positions of the named regions in the campaign, once each and in the order given.
// With no names it's all of them, unless there's a party to show instead.
pub fn regions(campaign: Campaign, names: [Text], has_party: Bool) -> List<Int> {
  claim if succeeds {
    every i in result { 0 <= i < campaign.regions.size }
  }

  if names.is_empty() and not has_party { return List.filled_by(campaign.regions.size, i => i) }

  var positions = List<Int>()
  for name in names {
    position = campaign.find_region(name)
      else fail UnknownName { kind: :region, name, known: campaign.regions.map(each => each.name) }

    positions.push_unique(position)
  }

  positions
}

pub fn named_journey(campaign: Campaign, name: Str) -> read Journey {
  campaign.find_journey(name)
    else fail UnknownName { kind: :journey, name, known: campaign.journeys.map(each => each.name) }
}
